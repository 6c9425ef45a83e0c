import ../testing/flights { is_by_chance }
import ./cabin { column_of }

fn party_of(load: [Passenger], passenger: Passenger) -> List<Passenger> {
  load.filter(other => other.party == passenger.party)
}

fn people_on_flights(flights: Size) -> List<Passenger> {
  List.filled_by(flights, i => passengers(Crowd {}, i + 1)).flat_map(flight => flight)
}

fn lifts_slowly(passenger: Passenger) -> Bool {
  passenger.bag is some(bag) and bag.ticks_to_lift > 23
}

fn is_next_to(a: Seat, b: Seat) -> Bool {
  (row_of(a) - row_of(b)).abs() + (column_of(a) - column_of(b)).abs() == 1
}

test "a flight has the share of seats that was asked for" {
  expect passengers(Crowd { seats_sold: 100 }, 1).size == 180
  expect passengers(Crowd { seats_sold: 90 }, 1).size == 162
  expect passengers(Crowd { seats_sold: 51 }, 1).size == 92
  expect passengers(Crowd { seats_sold: 0 }, 1).is_empty()
}

test "a flight has as many people as the page says" (crowd: Crowd, flight: u16) {
  expect passengers(crowd, flight).size == passenger_count(crowd)
}

test "a flight number always gives the same people, and another gives others" {
  expect passengers(Crowd {}, 7) == passengers(Crowd {}, 7)
  expect passengers(Crowd {}, 7) != passengers(Crowd {}, 8)
}

test "about the share that was asked for bring bags" {
  expect passengers(Crowd { with_bags: 0 }, 1).all(it => it.bag is none)
  expect passengers(Crowd { with_bags: 100 }, 1).all(it => it.bag is not none)

  var bags = 0
  for flight in 1..=50 {
    bags += passengers(Crowd {}, flight).count(it => it.bag is not none)
  }

  expect 73 <= bags * 100 / (50 * 162) <= 76
}

test "on average, walking a row takes a second and a half, and lifting a bag eleven and a half" {
  everyone = people_on_flights(100)
  lifts = everyone.filter_map(it => it.bag?.ticks_to_lift)
  expect (F64(everyone.sum(it => it.pace)) / F64(2 * everyone.size)).to_fixed(1) == "1.5"
  expect (F64(lifts.sum()) / F64(2 * lifts.size)).to_fixed(1) == "11.5"
}

// Says whether a trait is as common among those of a kind as it is among everyone.
fn is_unrelated(
  everyone: [Passenger],
  is_of_kind: fn(Passenger) -> Bool,
  has_trait: fn(Passenger) -> Bool,
) -> Bool {
  kind = everyone.filter(is_of_kind)
  is_by_chance(
    kind.count(has_trait),
    kind.size,
    F64(everyone.count(has_trait)) / F64(everyone.size),
  )
}

// Otherwise the map would blame a seat for the kind of person who is always put in it.
test "no part of the cabin is emptier, slower or heavier than another" {
  everyone = people_on_flights(300)
  for row in 0..30 {
    expect is_by_chance(everyone.count(it => row_of(it.seat) == row), 300 * 6, 0.9)
    expect is_unrelated(everyone, it => row_of(it.seat) == row, it => it.pace == 4)
    expect is_unrelated(everyone, it => row_of(it.seat) == row, it => it.bag is none)
    expect is_unrelated(everyone, it => row_of(it.seat) == row, lifts_slowly)
  }

  for column in 0..6 {
    expect is_by_chance(everyone.count(it => column_of(it.seat) == column), 300 * 30, 0.9)
    expect is_unrelated(everyone, it => column_of(it.seat) == column, it => it.pace == 4)
    expect is_unrelated(everyone, it => column_of(it.seat) == column, it => it.bag is none)
    expect is_unrelated(everyone, it => column_of(it.seat) == column, lifts_slowly)
  }

  expect is_unrelated(everyone, it => it.pace == 4, lifts_slowly)
}

test "families of two to four sit side by side" (crowd: Crowd, flight: u16) {
  load = passengers(crowd, flight)
  in_families = load.filter(it => party_of(load, it).size > 1)
  wanted = load.size * crowd.in_families / 100
  expect wanted - 1 <= in_families.size <= wanted

  for member in in_families {
    family = party_of(load, member)
    expect family.size <= 4 and family.any(other => is_next_to(other.seat, member.seat))

    // It takes three pairs of neighbors to join four people, so they aren't two couples apart.
    pairs = family.sum(one => family.count(other => is_next_to(other.seat, one.seat))) / 2
    expect pairs >= family.size - 1
  }
}
