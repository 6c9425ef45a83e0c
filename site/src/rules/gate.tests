import ./cabin { seat, seat_name }
import ./patterns { Pattern }

fn traveler(name: Str, party: Party) -> Passenger {
  Passenger { seat: seat(name), party, pace: 2, bag: none }
}

fn announced(line: [Called]) -> List<Text> {
  line.map(it => "{seat_name(it.passenger.seat)} in {it.group}")
}

test "groups board in order, and within a group people keep the order they came in" {
  people = [traveler("1C", 0), traveler("2A", 3), traveler("3B", 1), traveler("4F", 2)]
  line = line_up(people, Pattern.outside_in.painting())
  expect announced(line) == ["4F in 1", "2A in 1", "3B in 2", "1C in 3"]
}

test "a family boards together with its earliest group, window seat first" {
  family = [traveler("5C", 1), traveler("5B", 1), traveler("5A", 1)]
  strangers = [traveler("9A", 0), traveler("8A", 2), traveler("7B", 3)]
  line = line_up(family[..] + strangers, Pattern.outside_in.painting())
  expect announced(line) == ["9A in 1", "5A in 1", "5B in 1", "5C in 1", "8A in 1", "7B in 2"]
}

test "an empty seat's color calls nobody early" {
  line = line_up([traveler("5C", 0), traveler("5B", 0)], Pattern.outside_in.painting())
  expect announced(line) == ["5B in 2", "5C in 2"]
}

test "an empty flight has an empty line" {
  expect line_up([], Pattern.one_group.painting()).is_empty()
}
