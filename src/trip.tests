import ./samples { depot, far, leg, load, near, turnback }

fn fault_of(legs: Legs) -> Fault? {
  fault(legs, [load(1, 1, near), load(2, 1, far, from: depot)])
}

fn home() -> Leg { leg(station, 30) }

expect fault_of([leg(near, 30, [(1, 10)]), home()]) is none
expect fault_of([turnback(station, 20), leg(near, 30, [(1, 10)]), home()]) is none
expect fault_of([leg(near, 30, [(1, 10)])]) == :not_home
expect fault_of([home()]) == :went_nowhere
expect fault_of([leg(near, 30), leg(near, 5), home()]) == :went_nowhere
expect fault_of([leg(near, 30, [(3, 1)]), home()]) == :unknown_load
expect fault_of([leg(near, 30, [(1, 6), (1, 5)]), home()]) == :repeated_load
expect fault_of([leg(near, 30, [(1, 11)]), home()]) == :more_than_booked
expect fault_of([leg(near, 30, [(1, 6)]), leg(far, 45, [(1, 5)]), home()]) == :more_than_booked

// The second load lies at the depot.
expect fault_of([leg(depot, 40), leg(far, 25, [(2, 10)]), home()]) is none
expect fault_of([leg(depot, 40), turnback(station, 60, [(2, 10)])]) is none
expect fault_of([leg(far, 60, [(2, 10)]), leg(depot, 25), home()]) == :not_picked_up

test "a load's drops are found at each stop" {
  legs = [leg(depot, 40, [(1, 3), (2, 9)]), leg(near, 30, [(1, 4)]), home()]
  expect drops_of(legs, load(1, 1, near))
    == [Pile { site_id: depot, quantity: 3 }, Pile { site_id: near, quantity: 4 }]
}
