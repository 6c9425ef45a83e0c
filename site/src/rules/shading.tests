fn costs_with(some_seats: [(Seat, Cost)]) -> List<Cost> {
  var costs = List.filled(seat_count, Cost {})
  for (seat, cost) in some_seats { costs[seat] = cost }
  costs
}

const slow_stower = Cost { people: 12, ticks: [100, 20, 4, 0] }
const late_window = Cost { people: 5, ticks: [0, 0, 0, 60] }

test "blocking is everything but shuffles, in seconds for each flight" {
  expect Measure.people.per_flight(slow_stower, 4) == 3.0
  expect Measure.blocking.per_flight(slow_stower, 4) == 15.5
  expect Measure.shuffles.per_flight(slow_stower, 4) == 0.0
  expect Measure.shuffles.per_flight(late_window, 4) == 7.5
}

test "each measure shades and ranks the seats in its own way" {
  costs = costs_with([(0, late_window), (2, slow_stower)])
  expect Measure.people.shades(costs)[..3] == [3, 0, 6]
  expect Measure.shuffles.shades(costs)[..3] == [6, 0, 0]
  expect Measure.people.worst_seats(costs) == [2, 0]
  expect Measure.blocking.worst_seats(costs) == [2]
}

test "when nobody is held up, nothing is shaded or ranked" {
  expect Measure.people.shades(costs_with([])).all(it => it == 0)
  expect Measure.people.worst_seats(costs_with([])).is_empty()
}
