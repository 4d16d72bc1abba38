import keys { KeyChecks }
import tasks
import server/scenarios { anonymous }
import ./scenes { coordinator, new_person, new_team, refusal, test_keys, with_server }

with scenarios
with Keys, KeyChecks = test_keys()

test "only coordinators hand out tokens, and a new token ends the last one" {
  with_server(() => {
    pat = new_person("pat", "pilot")
    expect pat.client.get("/sites").status() == 200 and anonymous().get("/sites").status() == 401
    expect pat.client.post("/accounts/{pat.id}/token", "").status() == 403
    expect coordinator().post("/accounts/{pat.id}/token", "").status() == 201
    expect pat.client.get("/sites").status() == 401
  })
}

test "a revoked token stops working" {
  with_server(() => {
    pat = new_person("pat", "pilot")
    expect coordinator().delete("/accounts/{pat.id}/token").status() == 204
    expect pat.client.get("/sites").status() == 401
  })
}

test "a coordinator can't undo a revocation with a request that was already on its way" {
  with_server(() => {
    cy = new_person("cy", "coordinator")
    path = "/accounts/{cy.id}/token"
    statuses = tasks.map_index(2, i => {
      if i == 0 {
        return cy.client.with_slow_body(1s).post(path, "\{}").status()
      }

      scenarios.wait(100ms)
      coordinator().delete(path).status()
    })

    expect statuses == [401, 204]
  })
}

test "researchers and leaders have a team, and nobody else does" {
  with_server(() => {
    _ = new_team("ice")
    for (body, expected) in [
      (`{"name":"ann","role":"leader"}`, "400 wrong_team"),
      (`{"name":"ann","role":"pilot","team_id":1}`, "400 wrong_team"),
      (`{"name":"ann","role":"researcher","team_id":9}`, "400 unknown_team"),
    ] {
      expect refusal(coordinator().post("/accounts", body)) == expected
    }

    expect coordinator().get("/accounts").int_at("items.size") == 2
  })
}
