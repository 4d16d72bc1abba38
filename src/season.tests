// Flies generated seasons on the server, and compares each answer with plain_station's.
import json
import keys { KeyChecks }
import server/scenarios { Reply }
import ./ids { LoadId, SiteId }
import ./plain_bill
import ./plain_station { Flight, Hop, Hours, Leave, Line, Load, Station, depot, station }
import ./samples { AnySite, leg, mend_legs }
import ./scenes {
  Person, Team, coordinator, flight_body, new_season, new_team, post_load, post_report,
  post_request, put_quantity, put_time, put_weight, refusal, set_allowance, tally_of, test_keys,
  with_server,
}
import ./trip { Drop, Leg }

with scenarios
with Keys, KeyChecks = test_keys()

type Few = Int where 1 <= it <= 3
type Requested = Int where 0 <= it <= 8

// Two flights are always planned, so that they can compete for cargo and hours.
type Slot = Int where 0 <= it <= 1

// A new limit is set close to what's in use, where a slip would show.
table Margin | extra: Int {
  plenty     | 1000
  exact      | 0
  short      | -1
  spare      | 1
}

type Path = whole_way | to_depot | from_depot | from_where_left | back | between(AnySite, AnySite)
data Wish { line: Line, quantity: Few, path: Path }

// By a kilogram, which tips a flight that's just full, or by enough to change what else fits.
type Reweighing = same | heavier | lighter | doubled | halved

type Change =
  | book(Slot, Wish)
  | remove_load(Slot, Few)
  | replan(Slot, [AnySite; 4], Margin, Margin)
  | resize(Line, Requested)
  | reweigh(Line, Reweighing, by_coordinator: Bool)
  | allow(Line, Margin)
  | set_time(AnySite, AnySite, u8)

data Turn { to: AnySite, minutes: u8, turned_back: Bool, leaves: [Leave; 6] }
type Turns = List<Turn> where it.size <= 6
type Ending = as_planned(u8) | diverted(Turns) | delayed(u8, Turn) | canceled

// The sizes are fixed, since a short season seldom comes near a limit.
data Sortie { slot: Slot, wishes: [Wish; 6], changes: [Change; 4], ending: Ending }

data Scene { pilot: Person, teams: List<Team>, model: Station }

fn expect_answer(reply: Reply, success: Int, refusal: Text?) {
  if refusal is some(code) {
    expect reply.text_at("code") == code
    expect reply.status() == if code == "wrong_destination" { 400 } else { 409 }
  } else {
    expect reply.status() == success
  }
}

fn body_of(flight: Flight, pilot: Person) -> Text {
  flight_body(pilot, flight.stops.map(stop => SiteId(stop)), flight.payload_kg, flight.seats)
}

// One slot's flights call at the depot on the way out, and the other's on the way home.
fn new_flight(pilot: Person, slot: Slot) -> Flight {
  stops: List<Int> = if slot == 0 { [depot, 2, 3] } else { [2, 3, depot] }
  flight = Flight { id: 0, stops, payload_kg: 800, seats: 3 }
  Flight { ..flight, id: coordinator().post("/flights", body_of(flight, pilot)).int_at("id") }
}

fn Scene.new() -> Scene {
  season = new_season()
  teams: List<Team> = [season.ice, season.rock, new_team("snow", allowance_minutes: 60)]
  var model = Station {
    units: [],
    flights: [new_flight(season.pilot, 0), new_flight(season.pilot, 1)],
    teams: Map.of(
      teams,
      team => (team.id, Hours { allowance: if team.id == 3 { 60 } else { 600 } }),
    ),
    times: plain_bill.sample_times(),
    weights: Map.of(Line.all, line => (line, line.unit_kg)),
  }

  for line in Line.all {
    direction = if line.is_homeward() { "home" } else { "out" }
    reply =
      post_request(teams[line.team - 1], SiteId(line.camp()), 8, line.kind, line.unit_kg, direction)
    expect reply.int_at("lines.0.id") == line.id and model.resize(line, 8) is none
  }

  Scene { pilot: season.pilot, teams, model }
}

fn Scene.book(edit self, slot: Slot, wish: Wish) {
  Wish { line, quantity, path } = wish
  on_the_way = [2, 3, depot].filter(site => site != line.start)
  in_field = on_the_way.first_where(site => @model.open_at(line, site) > 0) else line.start
  (from, to): (Int, Int) = match path {
    :whole_way => (line.start, line.end)
    :to_depot => (line.start, depot)
    :from_depot => (depot, line.end)
    :from_where_left => (in_field, line.end)
    :back => (in_field, station)
    :between(a, b) => (a, b)
  }

  reply = post_load(@model.flights[slot].id, line.id, quantity, SiteId(from), SiteId(to))
  id = if reply.status() == 201 { reply.int_at("id") } else { 0 }
  expect_answer(reply, 201, @model.book(slot, Load { id, line, quantity, from, to }))
}

fn Scene.replan(edit self, slot: Slot, sites: [AnySite], payload: Margin, seats: Margin) {
  // Sites that aren't named go last, unless the station is named first.
  var flight = copy @model.flights[slot]
  named = sites.map(site => Int(site)) + if sites[0] == station { [2] } else { [depot, 2, 3] }
  flight.stops = Set.of(named).keys().filter(site => site != station)

  burdens = flight.burdens(@model.weights) else []
  flight.payload_kg = max((burdens.map(it => it.kg).max() else 0) + payload.extra, 0)
  flight.seats = ((burdens.map(it => it.people).max() else 0) + seats.extra).clamp(0, 100)
  body = body_of(flight, @pilot)
  expect_answer(coordinator().put("/flights/{flight.id}", body), 200, @model.replan(slot, flight))
}

fn Scene.reweigh(edit self, line: Line, reweighing: Reweighing, by_coordinator: Bool) {
  before = @model.weights[line]
  unit_kg = match reweighing {
    :same => before
    :heavier => before + 1
    :lighter => max(before - 1, 1)
    :doubled => min(before * 2, 100_000)
    :halved => before.ceil_div(2)
  }

  team = @teams[line.team - 1]
  caller = if by_coordinator { coordinator() } else { team.leader }
  reply = put_weight(team, line.id, unit_kg, caller)
  expect_answer(reply, 200, @model.reweigh(line, unit_kg, by_coordinator))
}

fn Scene.change(edit self, change: Change) {
  match change {
    :book(slot, wish) => @book(slot, wish)
    :replan(slot, sites, payload, seats) => @replan(slot, sites, payload, seats)
    :reweigh(line, reweighing, by_coordinator) => @reweigh(line, reweighing, by_coordinator)
    :remove_load(slot, number) => {
      flight = @model.flights[slot]
      load = flight.loads.first_items(number).last() else return
      expect coordinator().delete("/flights/{flight.id}/loads/{load.id}").status() == 204
      @model.remove_load(slot, load.id)
    }
    :resize(line, quantity) => {
      reply = put_quantity(@teams[line.team - 1], line.id, quantity)
      expect_answer(reply, 200, @model.resize(line, quantity))
    }
    :allow(line, margin) => {
      edit hours = @model.teams[line.team]
      hours.allowance = max(hours.used + margin.extra, 0)
      set_allowance(@teams[line.team - 1], hours.allowance)
    }
    :set_time(a, b, minutes) => {
      expect put_time(SiteId(a), SiteId(b), Int(minutes) + 1).status()
        == if a == b { 400 } else { 204 }
      if a != b { @model.times[(min(a, b), max(a, b))] = Int(minutes) + 1 }
    }
  }
}

// Makes the turns into a trip that could be true.
fn round_trip(turns: [Turn]) -> List<Leg> {
  var legs = turns.map(turn => Leg {
    ..leg(SiteId(turn.to), Int(turn.minutes) + 1),
    turned_back: turn.turned_back,
  })

  if legs.last()?.landed_at != SiteId(station) { legs.push(leg(SiteId(station), 30)) }
  mend_legs(legs)
}

fn planned_turns(flight: Flight, minutes: u8) -> List<Turn> {
  route = flight.stops + [station]
  route.map(to => Turn { to, minutes, turned_back: false, leaves: [:all_if_due; 6] })
}

fn Scene.fly(edit self, slot: Slot, turns: [Turn]) {
  (flight, route) = (@model.flights[slot].id, round_trip(turns))
  hops = List.filled_by(route.size, at => Hop {
    to: route[at].landed_at.value,
    minutes: route[at].minutes,
    turned_back: route[at].turned_back,
    leaves: if at < turns.size { turns[at].leaves } else { [:nothing; 6] },
  })

  // The model works out what the pilot can leave after each leg.
  flown = @model.fly(slot, hops)
  legs = List.filled_by(route.size, at => Leg {
    ..route[at],
    left: flown.left[at].map(((load, quantity)) => Drop { load_id: LoadId(load), quantity }),
  })

  report = post_report(@pilot.client, flight, legs)
  expect report.json_at("shares") == json.encode(flown.charges)
  charged = flown.charges.sum(it => it.minutes)
  expect charged + report.int_at("station_minutes") == hops.sum(hop => hop.minutes)
  expect charged <= hops.filter(hop => not hop.turned_back).sum(hop => hop.minutes)
  expect @pilot.client.get("/flights/{flight}/report").body == report.body
}

fn Scene.end(edit self, slot: Slot, ending: Ending) {
  flight = @model.flights[slot]
  match ending {
    :as_planned(minutes) => @fly(slot, planned_turns(flight, minutes))
    :diverted(turns) => @fly(slot, turns)
    :delayed(minutes, first) => @fly(slot, [first] + planned_turns(flight, minutes))
    :canceled => {
      expect coordinator().post("/flights/{flight.id}/cancel", "").status() == 204
      @model.close(slot)
    }
  }

  @model.flights[slot] = new_flight(@pilot, slot)
}

fn Scene.compare(self) {
  for line in Line.all { expect tally_of(line.id) == @model.tally(line) }
  all_lines = coordinator().get("/cargo?all=true")
  for line in Line.all {
    expect all_lines.int_at("items.{line.id - 1}.unit_kg") == @model.weights[line]
  }

  for team in @teams {
    (shown, hours) = (team.leader.get("/teams/{team.id}"), @model.teams[team.id])
    expect shown.int_at("used_minutes") == hours.used
    expect shown.int_at("remaining_minutes") == hours.allowance - hours.used

    loads = @model.flights.flat_map(it => it.loads.filter(load => load.line.team == team.id))
    listed = team.leader.get("/teams/{team.id}/bookings")
    expect List.filled_by(listed.int_at("items.size"), at => listed.int_at("items.{at}.id"))
      == loads.map(load => load.id).sorted()
  }
}

test "the server agrees with a model of the cargo, the room and the hours" (sorties: [Sortie; 5]) {
  set_time_limit(5m)
  with_server(() => {
    var scene = Scene()
    for sortie in sorties {
      for wish in sortie.wishes { scene.book(sortie.slot, wish) }
      for change in sortie.changes { scene.change(change) }
      scene.compare()
      scene.end(sortie.slot, sortie.ending)
      scene.compare()
    }
  })
}
