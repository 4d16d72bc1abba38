// Research teams, and the flying time that each has been allowed and has used.
import error
import json { Json }
import sql { Row }
import time { Date }
import server/db { Page, Tx }
import server/http { Created }
import server/row
import server/verbs { Verbs }
import ./access { Coordinator, Leader }
import ./ids { FlightId, TeamId }
import ./inputs { Name, Paging }

pub fn add_routes(edit router: http.Router<access.Identity>) {
  router.read("GET /teams", list_teams)
  router.change("POST /teams", add_team)
  router.query("GET /teams/:team", show_team)
  router.query("GET /teams/:team/charges", list_charges)
  router.change("PUT /teams/:team/allowance", set_allowance)
}

type Allowance = Int where 0 <= it <= 10_000_000

type Hours = Decimal(2)

data Team {
  id: TeamId,
  name: Text,
  allowance_minutes: Int,
  used_minutes: Int,
  remaining_minutes: Int,  // negative if the team is overdrawn
  remaining_hours: Hours,
}

Team is Json
Team is Row

// The time that's used is always added up from the team's shares, so the two can't disagree.
fn with_hours(teams: sql.Rows<access.Teams>) -> sql.Rows<Team> {
  """
    select id, name, allowance_minutes, used_minutes,
      allowance_minutes - used_minutes as remaining_minutes,
      round((allowance_minutes - used_minutes) / 60.0, 2) as remaining_hours
    from {teams}, lateral (
      select coalesce(sum(minutes), 0)::bigint as used_minutes
      from {access.shares_of(teams)} where share.team_id = team.id) used
    """
}

fn all_teams(coordinator: Coordinator) -> sql.Rows<Team> {
  with_hours(access.teams(coordinator).read_only())
}

pub fn check_has_time_left(coordinator: Coordinator, edit tx: Tx, id: TeamId) {
  if row.required(tx.find<Team>(all_teams(coordinator), id)).remaining_minutes <= 0 {
    fail error.conflict("That team has used up its allowance.", code: "allowance_used_up")
  }
}

fn list_teams(coordinator: Coordinator, paging: Paging) -> Page<Team> {
  db.page<Team>(all_teams(coordinator), "id", paging.page())
}

data NewTeam is Json { name: Name, allowance_minutes: Allowance }

fn add_team(coordinator: Coordinator, edit tx: Tx, new: NewTeam) -> Created<Team> {
  id = tx.execute_one<TeamId>("""
    insert into {access.teams(coordinator)} (name, allowance_minutes)
    values ({new.name}, {new.allowance_minutes})
    on conflict (name) do nothing returning id
    """)
    else fail error.conflict("Another team has that name.", code: "name_taken")
  Created(row.required(tx.find<Team>(all_teams(coordinator), id)))
}

fn show_team(leader: Leader, edit tx: Tx) -> Team {
  error.found(tx.find<Team>(with_hours(leader.own_team()), leader.team))
}

data Charge is Json, Row { flight_id: FlightId, day: Date, solo_minutes: Int, minutes: Int }

fn list_charges(leader: Leader, edit tx: Tx, paging: Paging) -> Page<Charge> {
  rows: sql.Rows<Charge> = """
    select flight_id, day, solo_minutes, minutes
    from {access.shares_of(leader.own_team())}
      join {leader.billed_flights()} on flight.id = share.flight_id
    """
  tx.page<Charge>(rows, "day, flight_id", paging.page())
}

data NewAllowance is Json { allowance_minutes: Allowance }

fn set_allowance(coordinator: Coordinator, edit tx: Tx, team: TeamId, new: NewAllowance) {
  tx.must_change("""
    update {access.teams(coordinator)} set allowance_minutes = {new.allowance_minutes}
    where id = {team}
    """)
}
