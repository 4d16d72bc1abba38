// Coordinators add accounts, and hand out their tokens.
import error
import json { Json }
import sql { Row }
import server/auth
import server/db { Page, Tx }
import server/http { Created }
import server/row
import server/verbs { Verbs }
import ./access { Coordinator, Role }
import ./ids { AccountId, TeamId }
import ./inputs { Name, Paging }

pub fn add_routes(edit router: http.Router<access.Identity>) {
  router.read("GET /accounts", list_accounts)
  router.change("POST /accounts", add_account)

  // A token is never stored, so a retry can't be sent the same one. It gets a new one.
  router.change("POST /accounts/:id/token", replace_token, key: :ignored)
  router.change("DELETE /accounts/:id/token", revoke_token)
}

data Account is Json, Row { id: AccountId, name: Text, role: Role, team_id: TeamId? }

fn list_accounts(coordinator: Coordinator, paging: Paging) -> Page<Account> {
  db.page<Account>(access.accounts(coordinator), "id", paging.page())
}

data NewAccount is Json { name: Name, role: Role, team_id: TeamId? = none }

fn add_account(coordinator: Coordinator, edit tx: Tx, new: NewAccount) -> Created<Account> {
  error.check(
    (new.role is :researcher | :leader) == (new.team_id is not none),
    "Researchers and leaders need a team_id, and nobody else has one.",
    code: "wrong_team",
  )

  teams = access.teams(coordinator)
  if new.team_id is some(id) and tx.one<Int>("select id from {teams} where id = {id}") is none {
    fail error.bad_request("There's no such team.", code: "unknown_team")
  }

  Created(row.required(tx.execute_one<Account>("""
    insert into {access.accounts(coordinator)} (name, role, team_id)
    values ({new.name}, {new.role}, {new.team_id}) returning id, name, role, team_id
    """)))
}

fn check_token_is_stored(id: AccountId) {
  if id == access.admin {
    fail error.conflict(
      "The admin's token is the setting ADMIN_TOKEN. To end it, change that and restart.",
      code: "admin_token",
    )
  }
}

// The account's last token stops working. `must_change` fails with 404 if no row matches.
fn replace_token(coordinator: Coordinator, edit tx: Tx, id: AccountId) -> http.Response {
  check_token_is_stored(id)
  token = auth.new_token()
  tx.must_change(
    "update {access.accounts(coordinator)} set token_hash = {token.hash} where id = {id}"
  )
  http.json_with_token(201, "token", token)
}

fn revoke_token(coordinator: Coordinator, edit tx: Tx, id: AccountId) {
  check_token_is_stored(id)
  tx.must_change("update {access.accounts(coordinator)} set token_hash = null where id = {id}")
}
