import keys { KeyChecks }
import tasks
import server/scenarios { TestClient, anonymous }
import ./samples { near }
import ./scenes {
  Person, coordinator, new_flight, new_person, new_season, new_team, refusal, test_keys,
  with_server, with_token,
}

with scenarios
with Keys, KeyChecks = test_keys()

test "only coordinators hand out tokens, and a new token ends the last one" {
  with_server(() => {
    pat = new_person("pat", "pilot")
    expect pat.client.get("/sites").status() == 200 and anonymous().get("/sites").status() == 401
    expect pat.client.post("/accounts/{pat.id}/token", "").status() == 403
    expect coordinator().post("/accounts/{pat.id}/token", "").status() == 201
    expect pat.client.get("/sites").status() == 401
  })
}

test "a revoked token stops working" {
  with_server(() => {
    pat = new_person("pat", "pilot")
    expect coordinator().delete("/accounts/{pat.id}/token").status() == 204
    expect pat.client.get("/sites").status() == 401
  })
}

test "nobody is told that the admin's token has ended, since only its setting can end it" {
  with_server(() => {
    cy = new_person("cy", "coordinator").client
    expect cy.delete("/accounts/1/token").status() == 409
    expect cy.post("/accounts/1/token", "").status() == 409
    expect coordinator().get("/accounts").status() == 200
  })
}

// Account 1 is the admin's, and there's then one for each role.
type AccountNumber = Int where 1 <= it <= 5
data TokenChange { account: AccountNumber, is_revocation: Bool }
data Token { account: Int, client: TestClient, should_work: Bool = true }

test "a token works until someone is told that it has ended" (changes: [TokenChange; 8]) {
  with_server(() => {
    ice = new_team("ice")
    var tokens: List<Token> = [
      Token { account: 1, client: coordinator() },
      Token { account: 2, client: ice.leader },
    ]
    for person in [
      new_person("ann", "researcher", ice.id),
      new_person("pat", "pilot"),
      new_person("cy", "coordinator"),
    ] {
      tokens.push(Token { account: person.id, client: person.client })
    }

    keeper = new_person("keeper", "coordinator").client
    for change in changes {
      TokenChange { account, is_revocation } = change
      reply =
        keeper.call(if is_revocation { "DELETE" } else { "POST" }, "/accounts/{account}/token", "")
      is_done = reply.status() == if is_revocation { 204 } else { 201 }
      expect is_done or (account == 1 and reply.status() == 409)
      for edit token in tokens {
        if is_done and token.account == account { token.should_work = false }
      }

      if is_done and not is_revocation {
        tokens.push(Token { account, client: with_token("new", reply.text_at("token")) })
      }

      for token in tokens {
        expect token.client.get("/sites").status() == if token.should_work { 200 } else { 401 }
      }
    }
  })
}

// Sends a request slowly, and has the admin end its token on the way, by a POST or a DELETE.
fn status_when_overtaken(person: Person, method: Str, path: Str, ending: Str) -> Int {
  (status, ended) = tasks.all(
    () => person.client.with_slow_body(1s).call(method, path, "\{}").status(),
    () => {
      scenarios.wait(100ms)
      coordinator().call(ending, "/accounts/{person.id}/token", "").status()
    },
  )

  expect ended == if ending == "POST" { 201 } else { 204 }
  status
}

test "a coordinator can't undo a revocation with a request that was already on its way" {
  with_server(() => {
    cy = new_person("cy", "coordinator")
    expect status_when_overtaken(cy, "POST", "/accounts/{cy.id}/token", "DELETE") == 401
  })
}

test "no route takes a write whose token ended on the way" {
  ending = each("POST", "DELETE")
  with_server(() => {
    season = new_season()
    expect season.ice.id == 1 and new_flight(season.pilot, [near]) == 1

    // A coordinator may call every route.
    var let_in = List<Text>()
    for (method, pattern) in scenarios.served_routes() {
      if method == "GET" { continue }
      path = scenarios.fill_in_path(pattern, ["1"])[0]
      if status_when_overtaken(new_person("cy", "coordinator"), method, path, ending) != 401 {
        let_in.push("{method} {pattern}")
      }
    }

    expect let_in == []
  })
}

test "of two coordinators who revoke each other at the same time, one is left" {
  with_server(() => {
    (cy, di) = (new_person("cy", "coordinator"), new_person("di", "coordinator"))
    (by_cy, by_di) = tasks.all(
      () => cy.client.delete("/accounts/{di.id}/token").status(),
      () => di.client.delete("/accounts/{cy.id}/token").status(),
    )

    expect [by_cy, by_di].sorted() == [204, 401]
    expect cy.client.get("/sites").status() == if by_cy == 204 { 200 } else { 401 }
    expect di.client.get("/sites").status() == if by_di == 204 { 200 } else { 401 }
  })
}

test "researchers and leaders have a team, and nobody else does" {
  with_server(() => {
    _ = new_team("ice")
    for (body, expected) in [
      (`{"name":"ann","role":"leader"}`, "400 wrong_team"),
      (`{"name":"ann","role":"pilot","team_id":1}`, "400 wrong_team"),
      (`{"name":"ann","role":"researcher","team_id":9}`, "400 unknown_team"),
    ] {
      expect refusal(coordinator().post("/accounts", body)) == expected
    }

    expect coordinator().get("/accounts").int_at("items.size") == 2
  })
}

test "the health check needs no token" {
  with_server(() => { expect anonymous().get("/healthz").status() == 200 })
}
