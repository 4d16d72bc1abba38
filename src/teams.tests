import keys { KeyChecks }
import server/scenarios
import ./scenes { coordinator, new_person, new_team, refusal, test_keys, with_server }

with scenarios
with Keys, KeyChecks = test_keys()

test "a team's hours are shown only to its leader and to coordinators" {
  with_server(() => {
    (ice, rock) = (new_team("ice"), new_team("rock"))
    path = "/teams/{ice.id}"
    expect ice.leader.get(path).int_at("allowance_minutes") == 600
    expect coordinator().get(path).status() == 200
    expect rock.leader.get(path).status() == 404
    expect new_person("pat", "pilot").client.get(path).status() == 404
    expect new_person("ann", "researcher", ice.id).client.get(path).status() == 403
  })
}

test "only a coordinator changes an allowance" {
  with_server(() => {
    ice = new_team("ice")
    (path, body) = ("/teams/{ice.id}/allowance", `{"allowance_minutes":900}`)
    expect ice.leader.put(path, body).status() == 403
    expect coordinator().put(path, `{"allowance_minutes":-1}`).status() == 400
    expect coordinator().put(path, body).status() == 204
    expect coordinator().get("/teams").int_at("items.0.allowance_minutes") == 900
  })
}

test "two teams can't have one name" {
  with_server(() => {
    _ = new_team("ice")
    again = coordinator().post("/teams", `{"name":"ice","allowance_minutes":1}`)
    expect refusal(again) == "409 name_taken"
  })
}
