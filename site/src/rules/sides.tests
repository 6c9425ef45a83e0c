// Nothing but the painting and chance makes one side of the aisle hold up more than the other.
import ./bag_rule { BagRule }
import ./cabin { Seat, column_of, depth, opposite, row_count, row_of, seat_at, seat_count }
import ./holdups { Cost }
import ./load { Crowd }
import ./painting { Group, Painting }
import ./patterns { Pattern }
import ./strategy { Strategy }
import ./study { Study, Trial, costs_by_flight }

// How many people these seats hold up, on average.
fn held_up(study: Study, is_counted: fn(Seat) -> Bool) -> F64 {
  seats = List.filled_by(seat_count, seat => seat).filter(seat => is_counted(seat))
  F64(seats.sum(seat => study.costs[seat].people)) / F64(seats.size * study.trial.flights)
}

test "outside in, opposite seats hold up as many people, to within one" {
  set_time_limit(2m)
  (in_families, is_by_row) = each((30, true), (100, false))
  trial = Trial { crowd: Crowd { in_families }, flights: 500 }
  study = Study(trial, Strategy { ..Strategy.only(Pattern.outside_in.painting()), is_by_row })

  // These are F in rows 1, 3 and so on and A in rows 2, 4 and so on, and then the other windows.
  zig = held_up(study, seat => column_of(seat) == if row_of(seat) % 2 == 0 { 5 } else { 0 })
  zag = held_up(study, seat => column_of(seat) == if row_of(seat) % 2 == 0 { 0 } else { 5 })
  expect (zig - zag).abs() <= 1.0

  for column in 0..3 {
    left = held_up(study, seat => column_of(seat) == column)
    right = held_up(study, seat => column_of(seat) == 5 - column)
    expect (left - right).abs() <= 1.0
  }
}

// Says whether these seats cost as much as their opposites, but for chance. If a flight is as
// likely to lean one way as the other, it's false less than once in thirty million tries.
fn is_level(flights: [List<Cost>], seats: [Seat], measure: fn(Cost) -> Int) -> Bool {
  leans = flights.map(costs => seats.sum(it => measure(costs[it]) - measure(costs[opposite(it)])))
  leans.sum().pow(2) <= 36 * leans.sum(lean => lean * lean)
}

// Each seat on the left by itself, and then each column in all rows, in odd ones and in even ones.
fn sets_of_seats() -> List<List<Seat>> {
  var sets = List<List<Seat>>()
  for column in 0..3 {
    seats: List<Seat> = List.filled_by(row_count, row => seat_at(row, column))
    for seat in seats { sets.push([seat]) }
    sets.push(seats)
    for parity in 0..2 { sets.push(seats.filter(seat => row_of(seat) % 2 == parity)) }
  }

  sets
}

test "under any painting that's the same on both sides, the sides differ only by chance" (
  crowd: Crowd,
  groups: [Group; 7],
  rule: BagRule,
  is_by_row: Bool,
) {
  set_time_limit(3m)
  painting = Painting.by(seat => groups[(3 * row_of(seat) + depth(seat)) % 7])
  strategy = Strategy { painting, bag_rule: rule, is_by_row }
  flights = costs_by_flight(Trial { crowd, flights: 200 }, strategy)
  sets = sets_of_seats()
  expect sets.filter(seats => not is_level(flights, seats, cost => cost.people)) == []
  for cause in 0..4 {
    expect sets.filter(seats => not is_level(flights, seats, cost => cost.ticks[cause])) == []
  }
}

// A pattern's times would be the same if these flights were flipped, but its map wouldn't.
test "flights with no families aren't flipped" {
  study =
    Study(Trial { crowd: Crowd { in_families: 0 } }, Strategy.only(Pattern.pyramid.painting()))
  expect study.costs[..6].map(it => it.people) == [1103, 998, 675, 612, 1043, 1064]
}
