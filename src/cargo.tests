const camp = SiteId(2)
const depot = SiteId(3)
const other_camp = SiteId(4)

fn pile(site_id: SiteId, quantity: Count) -> Pile { Pile { site_id, quantity } }

fn ten_drums() -> Tally {
  Tally.restore(:out, camp, 10, 0, 0, [pile(station, 10)]) else panic("that adds up")
}

test "cargo is delivered only at its own camp, and the rest reopens where it lies" {
  var drums = ten_drums()
  drums.book(station, 10)
  drums.end_booking(station, 10, [pile(depot, 3), pile(other_camp, 2), pile(camp, 4)])
  expect drums.delivered == 4 and drums.booked == 0
  expect [station, depot, other_camp].map(site => drums.waiting_at(site)) == [1, 3, 2]

  expect drums.book(depot, 4) fails Shortage { waiting: 3 }
  drums.book(depot, 3)
  drums.end_booking(depot, 3, [pile(camp, 2)])
  expect drums.delivered == 6 and drums.waiting_at(depot) == 1
}

test "only what's open at the station can be withdrawn" {
  var drums = ten_drums()
  drums.book(station, 6)
  expect drums.resize(5) fails Shortage { waiting: 4 }
  drums.resize(6)
  expect drums.waiting_at(station) == 0
  drums.resize(9)
  expect drums.waiting_at(station) == 3
}

test "homeward cargo is delivered only at the station, and is withdrawn only at its camp" {
  var boxes = Tally.restore(:home, camp, 10, 0, 0, [pile(camp, 10)]) else panic("that adds up")
  boxes.book(camp, 10)
  boxes.end_booking(camp, 10, [pile(depot, 3), pile(camp, 2), pile(station, 4)])
  expect boxes.delivered == 4
  expect [station, depot, camp].map(site => boxes.waiting_at(site)) == [0, 3, 3]

  expect boxes.resize(6) fails Shortage { waiting: 3 }
  boxes.resize(12)
  expect boxes.waiting_at(camp) == 5
}

expect Tally.restore(:out, camp, 10, 1, 0, [pile(station, 10)]) is none
expect Tally.restore(:out, camp, 10, 0, 0, [pile(camp, 10)]) is none
expect Tally.restore(:home, camp, 10, 0, 0, [pile(station, 10)]) is none
