import ../testing/flights { line_for, seat, traveler }
import ../testing/plain_blame { plain_costs }
import ./boarding { board }
import ./load { Crowd }
import ./patterns { Pattern }

// What the real ledger charges each seat.
fn ledger_costs(line: [Passenger]) -> List<Cost> {
  var ledger = Ledger()
  _ = board(line, now => ledger.note(now.aisle, line))
  ledger.by_seat
}

test "someone who boards alone holds nobody up" {
  expect ledger_costs([traveler("5A", lift: 30)])[seat("5A")] == Cost {}
}

test "a whole queue is charged to the person at its head" {
  // 1C lifts from tick 31 and sits from 51 to 55. The others are stuck from ticks 35 and 39.
  line = [traveler("1C", lift: 20), traveler("20C"), traveler("10C")]
  expect ledger_costs(line)[seat("1C")] == Cost { people: 2, ticks: [16 + 12, 0, 4 + 4, 0] }
  expect ledger_costs(line)[seat("20C")] == Cost {}
}

test "a shuffle is charged to the person going in, for those who stand and those who wait" {
  // 30A shuffles from tick 103 to 143, and 30F is stuck behind from tick 105.
  line = [traveler("30B"), traveler("30C"), traveler("30A"), traveler("30F")]
  expect ledger_costs(line)[seat("30A")] == Cost { people: 3, ticks: [0, 0, 0, 40 + 40 + 38] }
}

test "a wait for room to shuffle, and the queue behind it, are charged to whoever has that room" {
  // 3C lifts from tick 49 and sits from 109 to 113. From tick 49, 1A needs the cells beside rows 2
  // and 3, though the first of them is empty. 20C is stuck behind from tick 53.
  line = [traveler("1B"), traveler("1C"), traveler("3C", lift: 60), traveler("1A"), traveler("20C")]
  expect ledger_costs(line)[seat("3C")] == Cost { people: 2, ticks: [60 + 56, 0, 4 + 4, 0] }
  expect ledger_costs(line)[seat("1A")] == Cost { people: 3, ticks: [0, 0, 0, 3 * 40] }
}

test "a hunt is told apart from the lifting that follows it" {
  ahead = "3A 3B 3C 2A 2B 2C".words().list().map(name => traveler(name, lift: 10))
  line = ahead + [traveler("1C", lift: 10), traveler("9C")]

  // 9C has queued right behind 1C, and so waits while one bin is opened, and for all the rest.
  expect ledger_costs(line)[seat("1C")] == Cost { people: 1, ticks: [10, 4, 4, 0] }
}

test "walking slowly holds nobody up" {
  line = [traveler("30C", pace: 4), traveler("10C", pace: 2)]
  expect ledger_costs(line)[seat("30C")] == Cost {}
}

test "the wait behind someone whose bag is being tagged is charged to no seat" {
  line = [Passenger { ..traveler("30C"), tagging: 20 }, traveler("20C"), traveler("10C")]
  expect ledger_costs(line).all(cost => cost == Cost {})
}

test "on a full flight, each seat is charged what the plain model says" {
  line = line_for(Crowd { seats_sold: 100, with_bags: 90 }, 1, each(Pattern.all))
  costs = ledger_costs(line)
  expect costs == plain_costs(line)
  expect Cause.all.all(cause => costs.any(cost => cost.ticks_for(cause) > 0))
}

test "on any flight, each seat is charged what the plain model says" (
  crowd: Crowd,
  flight: u8,
  pattern: Pattern,
) {
  set_time_limit(2m)
  line = line_for(crowd, flight, pattern)
  expect ledger_costs(line) == plain_costs(line)
}
