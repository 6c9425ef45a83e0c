import ./cabin { column_of }

fn party_of(load: [Passenger], passenger: Passenger) -> List<Passenger> {
  load.filter(other => other.party == passenger.party)
}

fn is_next_to(a: Seat, b: Seat) -> Bool {
  (row_of(a) - row_of(b)).abs() + (column_of(a) - column_of(b)).abs() == 1
}

test "a flight has the share of seats that was asked for" {
  expect passengers(Crowd { seats_sold: 100 }, 1).size == 180
  expect passengers(Crowd { seats_sold: 90 }, 1).size == 162
  expect passengers(Crowd { seats_sold: 51 }, 1).size == 92
  expect passengers(Crowd { seats_sold: 0 }, 1).is_empty()
}

test "a flight has as many people as the page says" (crowd: Crowd, flight: u16) {
  expect passengers(crowd, flight).size == passenger_count(crowd)
}

test "a flight number always gives the same people, and another gives others" {
  expect passengers(Crowd {}, 7) == passengers(Crowd {}, 7)
  expect passengers(Crowd {}, 7) != passengers(Crowd {}, 8)
}

test "about the share that was asked for bring bags" {
  expect passengers(Crowd { with_bags: 0 }, 1).all(it => it.bag is none)
  expect passengers(Crowd { with_bags: 100 }, 1).all(it => it.bag is not none)

  var bags = 0
  for flight in 1..=50 {
    bags += passengers(Crowd {}, flight).count(it => it.bag is not none)
  }

  expect 73 <= bags * 100 / (50 * 162) <= 76
}

test "on average, walking a row takes a second and a half, and lifting a bag eleven and a half" {
  var everyone = List<Passenger>()
  for flight in 1..=100 { everyone.append(passengers(Crowd {}, flight)) }
  lifts = everyone.filter_map(it => it.bag)
  expect (F64(everyone.sum(it => it.pace)) / F64(2 * everyone.size)).to_fixed(1) == "1.5"
  expect (F64(lifts.sum()) / F64(2 * lifts.size)).to_fixed(1) == "11.5"
}

test "families of two to four sit side by side" (crowd: Crowd, flight: u16) {
  load = passengers(crowd, flight)
  in_families = load.filter(it => party_of(load, it).size > 1)
  wanted = load.size * crowd.in_families / 100
  expect wanted - 1 <= in_families.size <= wanted

  for member in in_families {
    family = party_of(load, member)
    expect family.size <= 4 and family.any(other => is_next_to(other.seat, member.seat))

    // It takes three pairs of neighbors to join four people, so they aren't two couples apart.
    pairs = family.sum(one => family.count(other => is_next_to(other.seat, one.seat))) / 2
    expect pairs >= family.size - 1
  }
}
