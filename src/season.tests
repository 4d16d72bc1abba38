// Flies generated seasons on the server, and compares it with a model that follows each drum.
import json
import keys { KeyChecks }
import server/scenarios
import ./cargo
import ./ids { SiteId }
import ./plain_bill { Landing }
import ./samples
import ./scenes {
  Season, coordinator, new_flight, new_line, new_season, post_load, post_report, tally_of,
  test_keys, with_server,
}
import ./trip { Leg }

with scenarios
with Keys, KeyChecks = test_keys()

// The station is site 1, the camps are 2 and 3, and the depot is 4.
type Site = Int where 1 <= it <= 4

// Line 1 is team 1's, for camp 2. Line 2 is team 2's, for camp 3.
const line_ids = [1, 2]
const drums_per_line = 3

type Wish = skip | to_camp | to_depot | from_depot
data Hop { to: Site, minutes: u8, turned_back: Bool, leaves: [Bool; 2] }
type Hops = List<Hop> where it.size <= 4
data Sortie { wishes: [Wish; 2], hops: Hops, is_canceled: Bool }
type Sorties = List<Sortie> where 1 <= it.size <= 4

data Drum { line: Int, at: Int }

data Booking {
  load: Int,
  line: Int,
  from: Int,
  to: Int,
  is_aboard: Bool,
  pickup: Int? = none,
  drums_left: Int,
}

fn camp_of(line: Int) -> Int { line + 1 }

fn expected_tally(drums: [Drum], line: Int) -> Text {
  var text = "{drums.count(it => it.line == line and it.at == camp_of(line))} delivered, 0 booked"
  for site in 1..=4 {
    here = drums.count(it => it.line == line and it.at == site)
    if here > 0 and site != camp_of(line) { text.add(", {here} at {site}") }
  }

  text
}

// Books two drums from the station or one from the depot, which works just when they lie there.
fn book(flight: Int, sortie: Sortie, drums: [Drum]) -> List<Booking> {
  var bookings = List<Booking>()
  for line in line_ids {
    (from, to) = match sortie.wishes[line - 1] {
      :skip => continue
      :to_camp => (1, camp_of(line))
      :to_depot => (1, 4)
      :from_depot => (4, camp_of(line))
    }

    quantity = if from == 1 { 2 } else { 1 }
    reply = post_load(flight, line, quantity, from, to)
    is_there = drums.count(it => it.line == line and it.at == from) >= quantity
    expect reply.status() == if is_there { 201 } else { 409 }
    if not is_there { continue }
    load = reply.int_at("id")
    bookings.push(Booking { load, line, from, to, is_aboard: from == 1, drums_left: quantity })
  }

  bookings
}

// Moves the model's drums, and returns the legs to report and who needed each landing.
fn fly(
  hops: [Hop],
  take bookings: List<Booking>,
  edit drums: List<Drum>,
) -> (List<Leg>, List<Landing>) {
  var legs = List<Leg>(), needs = List.filled(hops.size + 1, Set<Int>()), here = 1, open = bookings
  for number, hop in hops {
    var left = List<(Int, cargo.Count)>()
    for edit booking in open {
      if hop.to == booking.from { booking.is_aboard = true }
      if hop.to == booking.from and hop.to != 1 { booking.pickup = number }
      if not (hop.leaves[booking.line - 1] and booking.is_aboard and booking.drums_left > 0) {
        continue
      }

      at = drums.find(Drum { line: booking.line, at: booking.from }) else panic("it was booked")
      drums[at].at = hop.to
      booking.drums_left -= 1
      left.push((booking.load, 1))
      if hop.to == booking.to or hop.to == camp_of(booking.line) {
        needs[number].add(booking.line)
        if booking.pickup is some(pickup) { needs[pickup].add(booking.line) }
      }
    }

    leg = samples.leg(SiteId(hop.to), Int(hop.minutes) + 1, left)
    legs.push(Leg { ..leg, turned_back: hop.turned_back or hop.to == here })
    here = hop.to
  }

  if here != 1 or legs.is_empty() {
    legs.push(Leg { ..samples.leg(SiteId(1), 30), turned_back: here == 1 })
  }

  landings = List.filled_by(legs.size, at => Landing {
    site: legs[at].landed_at.value,
    minutes: legs[at].minutes,
    turned_back: legs[at].turned_back,
    needed_by: needs[at],
  })

  (legs, landings)
}

fn used_minutes() -> List<Int> {
  teams = coordinator().get("/teams")
  [teams.int_at("items.0.used_minutes"), teams.int_at("items.1.used_minutes")]
}

fn run_sortie(season: Season, sortie: Sortie, edit drums: List<Drum>) {
  flight = new_flight(season.pilot, [season.depot, season.near, season.far])
  (bookings, before) = (book(flight, sortie, drums), used_minutes())
  if sortie.is_canceled {
    expect coordinator().post("/flights/{flight}/cancel", "").status() == 204
    expect used_minutes() == before
    return
  }

  (legs, landings) = fly(sortie.hops, bookings, edit drums)
  report = post_report(season.pilot.client, flight, legs)
  after = used_minutes()
  charged = after.sum() - before.sum()
  expect charged + report.int_at("station_minutes") == legs.sum(leg => leg.minutes)
  expect charged <= legs.filter(leg => not leg.turned_back).sum(leg => leg.minutes)

  charges = plain_bill.charges(landings, plain_bill.sample_times())
  expect report.json_at("shares") == json.encode(charges)
  for team in line_ids {
    expect after[team - 1] - before[team - 1]
      == charges.filter(it => it.team_id == team).sum(it => it.minutes)
  }
}

test "the server agrees with a model of where each drum is, and of what each team pays" (
  sorties: Sorties,
) {
  set_time_limit(5m)
  with_server(() => {
    season = new_season()
    var drums = List<Drum>()
    for line, team in [season.ice, season.rock] {
      // The allowance isn't what this tests.
      _ = coordinator().put("/teams/{team.id}/allowance", `{"allowance_minutes":100000}`)
      expect new_line(team, camp_of(line + 1), drums_per_line) == line + 1
      drums.grow_by(drums_per_line, Drum { line: line + 1, at: 1 })
    }

    for sortie in sorties {
      run_sortie(season, sortie, edit drums)
      for line in line_ids { expect tally_of(line) == expected_tally(drums, line) }
    }
  })
}
