// Research teams, and the flying time that each is allowed.
import error
import json { Json }
import sql { Row }
import server/db { Page, Tx }
import server/http { Created }
import server/verbs { Verbs }
import ./access { Coordinator, Leader }
import ./ids { TeamId }
import ./inputs { Name, Paging }

pub fn add_routes(edit router: http.Router<Text>) {
  router.read("GET /teams", list_teams)
  router.change("POST /teams", add_team)
  router.query("GET /teams/:team", show_team)
  router.change("PUT /teams/:team/allowance", set_allowance)
}

type Allowance = Int where 0 <= it <= 10_000_000

data Team is Json, Row { id: TeamId, name: Text, allowance_minutes: Int }

fn list_teams(coordinator: Coordinator, paging: Paging) -> Page<Team> {
  db.page<Team>(access.teams(coordinator), "id", paging.page())
}

data NewTeam is Json { name: Name, allowance_minutes: Allowance }

fn add_team(coordinator: Coordinator, edit tx: Tx, new: NewTeam) -> Created<Team> {
  Created(
    tx.execute_one<Team>("""
      insert into {access.teams(coordinator)} (name, allowance_minutes)
      values ({new.name}, {new.allowance_minutes})
      on conflict (name) do nothing returning *
      """)
      else fail error.conflict("Another team has that name.", code: "name_taken")
  )
}

fn show_team(leader: Leader, edit tx: Tx) -> Team {
  error.found(tx.find<Team>(leader.own_team(), leader.team))
}

data NewAllowance is Json { allowance_minutes: Allowance }

fn set_allowance(coordinator: Coordinator, edit tx: Tx, team: TeamId, new: NewAllowance) {
  tx.must_change("""
    update {access.teams(coordinator)} set allowance_minutes = {new.allowance_minutes}
    where id = {team}
    """)
}
