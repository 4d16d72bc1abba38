import keys { KeyChecks }
import server/scenarios
import ./scenes { coordinator, test_keys, with_server }

with scenarios
with Keys, KeyChecks = test_keys()

test "a new database has just the station" {
  with_server(() => {
    listed = coordinator().get("/sites")
    expect listed.json_at("items") == `[{"id":1,"name":"Station","kind":"station"}]`
  })
}
