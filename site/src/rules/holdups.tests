import ./boarding { board, traveler }
import ./cabin { seat }

fn cost_of(name: Str, line: [Passenger]) -> Cost {
  var ledger = Ledger()
  _ = board(line, boarding => ledger.note(boarding.aisle, line))
  ledger.by_seat[seat(name)]
}

test "someone who boards alone holds nobody up" {
  expect cost_of("5A", [traveler("5A", bag: 30)]) == Cost {}
}

test "a whole queue is charged to the person at its head" {
  // 1C lifts from tick 31 and sits from 51 to 55. The others are stuck from ticks 35 and 39.
  line = [traveler("1C", bag: 20), traveler("20C"), traveler("10C")]
  expect cost_of("1C", line) == Cost { people: 2, ticks: [16 + 12, 0, 4 + 4, 0] }
  expect cost_of("20C", line) == Cost {}
}

test "a shuffle is charged to the person going in, for those who stand and those who wait" {
  // 30A shuffles from tick 103 to 143, and 30F is stuck behind from tick 105.
  line = [traveler("30B"), traveler("30C"), traveler("30A"), traveler("30F")]
  expect cost_of("30A", line) == Cost { people: 3, ticks: [0, 0, 0, 40 + 40 + 38] }
}

test "a hunt is told apart from the lifting that follows it" {
  ahead = "3A 3B 3C 2A 2B 2C".words().list().map(name => traveler(name, bag: 10))
  line = ahead + [traveler("1C", bag: 10), traveler("9C")]

  // 9C has queued right behind 1C, and so waits while one bin is opened, and for all the rest.
  expect cost_of("1C", line) == Cost { people: 1, ticks: [10, 4, 4, 0] }
}

test "walking slowly holds nobody up" {
  expect cost_of("30C", [traveler("30C", pace: 4), traveler("10C", pace: 2)]) == Cost {}
}
