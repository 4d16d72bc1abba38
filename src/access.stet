// Who is calling, and which rows they may reach. A statement takes each table from one of these
// functions, so a handler can't reach another team's rows by forgetting a condition.

import error
import json { Json }
import keys
import sql { Row }
import server/auth
import server/db { Tx }
import server/http { SignedIn, Staff }
import server/row_ids
import server/tables
import server/verbs
import ./ids { AccountId, FlightId, TeamId }

// ## Callers

// In order of rank, since the library knows a role by its number. An account's role and team never
// change.
pub type Role = researcher | leader | pilot | coordinator
pub Role is Json
pub Role is Row

// The first migration adds this account, which is a coordinator.
pub const admin = AccountId(1)

// An account, and the token that it signed in with. The admin's token is a setting, and has no
// hash. Every other is stored, as its hash.
pub type Identity { account: AccountId, token_hash: [u8; 32]? }

fn Identity.name(self) -> Text { "{@account.value}" }

data TokenOwner is Row { id: AccountId, role: Role }

pub fn sign_in(request: http.SignInRequest, admin_token: keys.Key) -> auth.SignIn<Identity> {
  proof = auth.verify_key("ADMIN_TOKEN", request.bearer(), admin_token) catch e {
    return auth.key_unavailable(e)
  }

  if proof is not none {
    return auth.by_proof_lookup_with_id(
      proof,
      _ => :found(Identity { account: admin, token_hash: none }, Int(Role.coordinator)),
      identity => identity.name(),
    )
  }

  auth.by_hash_with_id(request.bearer(), find_owner, identity => identity.name())
}

fn find_owner(take hash: [u8; 32]) -> auth.LookupResult<Identity> {
  owner = Accounts.whole().find_by_token<TokenOwner>("token_hash", hash) else return :unknown
  :found(Identity { account: owner.id, token_hash: hash }, Int(owner.role))
}

// A token may have ended since it was looked up, so every caller that can write starts here. This
// is in the write's own transaction, which then counts as coming before any revocation.
fn check_token(edit tx: Tx, caller: Identity) {
  hash = caller.token_hash else return
  if tx.one<Int>("select id from {Accounts.rows()} where token_hash = {hash[..]}") is none {
    fail error.new(401, "That token no longer works.", code: "token_ended")
  }
}

// Whoever is signed in. Like Crew, it doesn't call `check_token`, so it's only for reading.
pub check AnyAccount {}

pub AnyAccount is verbs.Caller<Identity> {
  checks = []
  may_write = false
  fn admit(take _by: SignedIn<Identity>, _given: (), edit _tx: verbs.NoDatabase) -> AnyAccount {
    AnyAccount {}
  }
}

pub check Coordinator {}

pub Coordinator is verbs.Caller<Identity> {
  checks = ["coordinator"]
  fn admit(take by: Staff<Identity>, _given: (), edit tx: Tx) -> Coordinator {
    check_token(edit tx, by.id)
    Coordinator {}
  }
}

// A pilot, or a coordinator, who may act for any pilot.
pub check Crew { account: AccountId, is_coordinator: Bool }

pub Crew is verbs.Caller<Identity> {
  checks = ["crew"]
  role = Int(Role.pilot)
  may_write = false
  fn admit(take by: SignedIn<Identity>, _given: (), edit _tx: verbs.NoDatabase) -> Crew {
    Crew.of(by)
  }
}

fn Crew.of(caller: SignedIn<Identity>) -> Crew {
  Crew { account: caller.id.account, is_coordinator: caller.role == Int(Role.coordinator) }
}

data InFlight { flight: FlightId }

// The pilot of the flight in the path, or a coordinator. Another pilot gets 404.
pub check OnFlight { pub flight: FlightId }

pub OnFlight is verbs.Caller<Identity> {
  checks = ["crew", "on_flight"]
  role = Int(Role.pilot)
  fn admit(take by: SignedIn<Identity>, given: InFlight, edit tx: Tx) -> OnFlight {
    check_token(edit tx, by.id)
    rows = Crew.of(by).flights()
    _ = error.found(tx.one<Int>("select id from {rows} where id = {given.flight}"))
    OnFlight { flight: given.flight }
  }
}

pub fn on_flight(_: Coordinator, flight: FlightId) -> OnFlight { OnFlight { flight } }

data InTeam { team: TeamId }

// Another team gets 404, as if it didn't exist. A coordinator may act for any team.
fn admit_to_team(edit tx: Tx, caller: SignedIn<Identity>, team: TeamId) {
  _ = error.found(
    if caller.role == Int(Role.coordinator) {
      tx.one<Int>("select id from {Teams.rows()} where id = {team}")
    } else {
      tx.one<Int>(
        "select id from {Accounts.rows()} where id = {caller.id.account} and team_id = {team}"
      )
    }
  )
}

// Anyone on the team in the path, or a coordinator.
pub check Member { pub team: TeamId, pub account: AccountId, is_coordinator: Bool }

pub Member is verbs.Caller<Identity> {
  checks = ["in_team"]
  fn admit(take by: SignedIn<Identity>, given: InTeam, edit tx: Tx) -> Member {
    check_token(edit tx, by.id)
    admit_to_team(edit tx, by, given.team)
    Member {
      team: given.team,
      account: by.id.account,
      is_coordinator: by.role == Int(Role.coordinator),
    }
  }
}

pub fn Member.as_coordinator(self) -> Coordinator? {
  if @is_coordinator { Coordinator {} } else { none }
}

// The leader of the team in the path, or a coordinator.
pub check Leader { pub team: TeamId }

pub Leader is verbs.Caller<Identity> {
  checks = ["in_team", "leader"]
  role = Int(Role.leader)
  fn admit(take by: SignedIn<Identity>, given: InTeam, edit tx: Tx) -> Leader {
    check_token(edit tx, by.id)
    admit_to_team(edit tx, by, given.team)
    Leader { team: given.team }
  }
}

// ## Tables

pub type Accounts {}
Accounts is tables.Shared { name = "account" }

pub Accounts is row_ids.Table {
  Key = Int
  fn column() -> row_ids.Column { Accounts.whole().ids_in("id") }
}

pub type Teams {}
Teams is tables.Shared { name = "team" }

pub Teams is row_ids.Table {
  Key = Int
  fn column() -> row_ids.Column { Teams.whole().ids_in("id") }
}

pub type Sites {}
Sites is tables.Shared { name = "site" }

pub Sites is row_ids.Table {
  Key = Int
  fn column() -> row_ids.Column { Sites.whole().ids_in("id") }
}

pub type FlightTimes {}
FlightTimes is tables.Shared { name = "flight_time" }

pub type Requests {}
Requests is tables.Shared { name = "request" }

pub Requests is row_ids.Table {
  Key = Int
  fn column() -> row_ids.Column { Requests.whole().ids_in("id") }
}

pub type Lines {}
Lines is tables.Shared { name = "line" }

pub Lines is row_ids.Table {
  Key = Int
  fn column() -> row_ids.Column { Lines.whole().ids_in("id") }
}

pub type Waiting {}
Waiting is tables.Shared { name = "waiting" }

pub type Flights {}
Flights is tables.Shared { name = "flight" }

pub Flights is row_ids.Table {
  Key = Int
  fn column() -> row_ids.Column { Flights.whole().ids_in("id") }
}

pub type Loads {}
Loads is tables.Shared { name = "load" }

pub Loads is row_ids.Table {
  Key = Int
  fn column() -> row_ids.Column { Loads.whole().ids_in("id") }
}

pub type Legs {}
Legs is tables.Shared { name = "leg" }

pub type Drops {}
Drops is tables.Shared { name = "load_drop" }

pub type Shares {}
Shares is tables.Shared { name = "share" }

// ## Who reaches which rows

pub fn accounts(_: Coordinator) -> sql.Writable<Accounts, sql.Everyone> { Accounts.rows() }

pub fn teams(_: Coordinator) -> sql.Writable<Teams, sql.Everyone> { Teams.rows() }

pub fn Leader.own_team(self) -> sql.Rows<Teams> { Teams.rows().where("id = {@team}").read_only() }

pub fn shares_of(rows: sql.Rows<Teams>) -> sql.Rows<Shares> {
  Shares.rows().where("team_id in (select team.id from {rows})").read_only()
}

pub fn Leader.billed_flights(self) -> sql.Rows<Flights> {
  Flights.rows().where("id in (select share.flight_id from {shares_of(@own_team())})").read_only()
}

pub fn sites() -> sql.Rows<Sites> { Sites.rows().read_only() }

pub fn sites_to_edit(_: Coordinator) -> sql.Writable<Sites, sql.Everyone> { Sites.rows() }

pub fn flight_times() -> sql.Rows<FlightTimes> { FlightTimes.rows().read_only() }

pub fn flight_times_to_edit(_: Coordinator) -> sql.Writable<FlightTimes, sql.Everyone> {
  FlightTimes.rows()
}

pub fn Member.requests(self) -> sql.Writable<Requests, sql.Everyone> {
  Requests.rows().restrict_to("team_id = {@team}")
}

// Some request lines. Whoever has them also reaches their requests, where they're waiting, and how
// they got there, on any flight.
pub type LineRows { pub readonly lines: sql.Writable<Lines, sql.Everyone> }

pub fn LineRows.requests(self) -> sql.Rows<Requests> {
  Requests.rows().where("id in (select line.request_id from {@lines})").read_only()
}

pub fn LineRows.waiting(self) -> sql.Writable<Waiting, sql.Everyone> {
  Waiting.rows().where("line_id in (select line.id from {@lines})")
}

pub fn LineRows.loads(self) -> sql.Rows<Loads> {
  Loads.rows().where("line_id in (select line.id from {@lines})").read_only()
}

pub fn LineRows.drops(self) -> sql.Rows<Drops> {
  Drops.rows().where("line_id in (select line.id from {@lines})").read_only()
}

pub fn Member.cargo(self) -> LineRows {
  LineRows { lines: Lines.rows().restrict_to("team_id = {@team}") }
}

pub fn all_cargo(_: Coordinator) -> LineRows { LineRows { lines: Lines.rows() } }

pub fn all_flights(_: Coordinator) -> sql.Writable<Flights, sql.Everyone> { Flights.rows() }

pub fn Crew.flights(self) -> sql.Rows<Flights> {
  all = Flights.rows().read_only()
  if @is_coordinator { all } else { all.where("pilot_id = {@account}") }
}

pub fn OnFlight.own_flight(self) -> sql.Writable<Flights, sql.Everyone> {
  Flights.rows().where("id = {@flight}")
}

pub fn OnFlight.loads(self) -> sql.Writable<Loads, sql.Everyone> {
  Loads.rows().restrict_to("flight_id = {@flight}")
}

pub fn OnFlight.legs(self) -> sql.Writable<Legs, sql.Everyone> {
  Legs.rows().restrict_to("flight_id = {@flight}")
}

pub fn OnFlight.drops(self) -> sql.Writable<Drops, sql.Everyone> {
  Drops.rows().restrict_to("flight_id = {@flight}")
}

pub fn OnFlight.shares(self) -> sql.Writable<Shares, sql.Everyone> {
  Shares.rows().restrict_to("flight_id = {@flight}")
}

pub fn OnFlight.cargo(self) -> LineRows {
  LineRows { lines: Lines.rows().where("id in (select load.line_id from {@loads()})") }
}

pub fn Member.loads(self) -> sql.Rows<Loads> { @cargo().loads() }

pub fn Member.flights(self) -> sql.Rows<Flights> {
  Flights.rows().where("id in (select load.flight_id from {@loads()})").read_only()
}
