// Makes up the passengers for a flight. Nothing here knows of paintings, so a flight has the same
// people, bags and walking speeds whichever plan boards it.
import json { Json }
import random { Rng }
import ./cabin { Seat, column_count, opposite, row_of, seat_count }

// The simulation's clock ticks twice a second.
pub const ticks_per_second = 2
pub const ticks_per_minute: Int = 60 * ticks_per_second

// How long one thing that a passenger does takes.
pub type Ticks = Int where 1 <= it <= 60

// How long it takes to tag a bag that's checked at the gate.
pub const max_tagging_seconds = 20
pub type TaggingSeconds = Int where 0 <= it <= max_tagging_seconds

pub type Percent = Int where 0 <= it <= 100

// The kind of crowd to make up. Bags and families are shares of the passengers.
pub data Crowd { seats_sold: Percent = 90, with_bags: Percent = 75, in_families: Percent = 30 }
pub Crowd is Json

// A party is a family, or one person who travels alone. Parties reach the gate in the order of
// their numbers.
pub type Party = Int where 0 <= it < seat_count

pub data Bag { ticks_to_lift: Ticks }

pub data Passenger {
  seat: Seat,
  party: Party,
  // How long it takes to walk the length of one row.
  pace: Ticks,
  bag: Bag?,
  // It's none unless their bag has been checked at the gate, which leaves them with no bag.
  tagging: TaggingSeconds? = none,
}

pub spec fn bag_count(passengers: [Passenger]) -> Int { passengers.count(it => it.bag is not none) }

pub spec fn has_no_seat_twice(passengers: [Passenger]) -> Bool {
  every later in 0..passengers.size {
    every earlier in 0..later { passengers[earlier].seat != passengers[later].seat }
  }
}

// The same crowd and flight number always give the same passengers.
pub fn passengers(crowd: Crowd, flight: Int) -> List<Passenger> {
  // No seat is sold twice.
  claim has_no_seat_twice(result)

  // Nobody's bag has been checked yet.
  claim every passenger in result { passenger.tagging is none }

  // People walk a row in 1 to 2 seconds, and lift a bag in 5 to 18, as "How it works" says.
  claim every passenger in result { ticks_per_second <= passenger.pace <= 2 * ticks_per_second }
  claim every passenger in result {
    if passenger.bag is some(bag) {
      5 * ticks_per_second <= bag.ticks_to_lift <= 18 * ticks_per_second
    }
  }

  var rng = random.new(flight)
  parties = book_seats(edit rng, crowd)
  var booked = List<Passenger>()
  for seat in 0..seat_count {
    // The seats only go up, so none comes twice.
    invariant has_no_seat_twice(booked) and every earlier in booked { earlier.seat < seat }

    party = parties[seat] else continue
    pace = rng.between(2, 4)
    bag = Bag { ticks_to_lift: rng.between(10, 24) + rng.between(0, 12) }
    has_bag = rng.below(100) < crowd.with_bags
    booked.push(Passenger { seat, party, pace, bag: if has_bag { bag } else { none } })
  }

  if not is_flipped(crowd, flight) { return booked }
  booked.map(passenger => Passenger { ..passenger, seat: opposite(passenger.seat) })
}

// Families lean to one side. They spill into the next row only where `winding` turns, and members
// who are equally far from the aisle board in the order that they're listed. So one flight of each
// pair, picked by chance, is flipped from left to right. A coin for every flight would leave some
// of the lean in a short trial. A flight with no families has no lean to cancel, so it isn't
// flipped.
fn is_flipped(crowd: Crowd, flight: Int) -> Bool {
  var coin = random.stream(flight.ceil_div(2), 1)
  people_in_families(crowd) >= 2 and coin.below(2) == flight.floor_mod(2)
}

pub fn passenger_count(crowd: Crowd) -> Int { (seat_count * crowd.seats_sold + 50) / 100 }

fn people_in_families(crowd: Crowd) -> Int { passenger_count(crowd) * crowd.in_families / 100 }

// Gives the party in each seat, or none where it's unsold. A family sits side by side.
fn book_seats(edit rng: Rng, crowd: Crowd) -> List<Party?> {
  var sizes = party_sizes(edit rng, crowd)
  rng.shuffle(edit sizes)

  var blocks = List<(Party?, Int)>()
  for party, size in sizes { blocks.push((party, size)) }
  for _ in passenger_count(crowd)..seat_count { blocks.push((none, 1)) }
  rng.shuffle(edit blocks)

  var parties = List<Party?>.filled(seat_count, none), filled = 0
  for (party, size) in blocks {
    for place in filled..filled + size { parties[winding(place)] = party }
    filled += size
  }

  parties
}

// Seats are booked across one row and back along the next, so that a family that doesn't fit in a
// row carries on in the seats just behind.
fn winding(place: Seat) -> Seat {
  if row_of(place) % 2 == 0 { place } else { opposite(place) }
}

fn party_sizes(edit rng: Rng, crowd: Crowd) -> List<Int> {
  var sizes = List<Int>(), in_families = people_in_families(crowd)
  while in_families >= 2 {
    size = min(rng.between(2, 4), in_families)
    sizes.push(size)
    in_families -= size
  }

  sizes + List.filled(passenger_count(crowd) - sizes.sum(), 1)
}
