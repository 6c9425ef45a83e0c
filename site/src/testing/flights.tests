// Makes up passengers, plans and studies for tests, and measures how they board.
import ../rules/aisle { Spot }
import ../rules/bag_rule { BagLimit, BagRule }
import ../rules/boarding { board }
import ../rules/cabin { Seat, seat_count, seat_name }
import ../rules/gate
import ../rules/load { Bag, Crowd, Passenger, Ticks }
import ../rules/painting { Group }
import ../rules/patterns { Pattern }
import ../rules/strategy { Strategy }
import ../rules/study { Study, Trial }

// Lets a test write a seat as it's printed on a boarding pass.
pub fn seat(name: Str) -> Seat {
  for candidate in 0..seat_count {
    if seat_name(candidate) == name { return candidate }
  }

  panic("there's no seat {name}")
}

// Someone who travels alone. They have a bag if they're given the ticks to `lift` one.
pub fn traveler(name: Str, pace: Ticks = 2, lift: Ticks? = none) -> Passenger {
  bag = lift.map(ticks_to_lift => Bag { ticks_to_lift })
  Passenger { seat: seat(name), party: seat(name), pace, bag }
}

// Each word is a party, such as "3A" or "5A+5B", and they reach the gate in that order.
pub fn arriving(parties: Str) -> List<Passenger> {
  var people = List<Passenger>()
  for party, word in parties.words().list() {
    for name in word.split_text("+") { people.push(Passenger { ..traveler(name), party }) }
  }

  people
}

// The line that the real gate gives a flight, when it isn't lined up by row.
pub fn line_for(crowd: Crowd, flight: Int, pattern: Pattern) -> List<Passenger> {
  people = load.passengers(crowd, flight)
  gate.line_up(people, pattern.painting(), is_by_row: false).map(it => it.passenger)
}

pub fn rule_of(limit: BagLimit? = none, marked: List<Group> = []) -> BagRule {
  var rule = BagRule { limit }
  for group in marked { rule = rule.with_mark(group, true) }
  rule
}

// A study of twenty flights.
pub fn study_of(
  pattern: Pattern,
  crowd: Crowd = Crowd {},
  rule: BagRule = BagRule {},
  is_by_row: Bool = false,
) -> Study {
  strategy = Strategy { painting: pattern.painting(), bag_rule: rule, is_by_row }
  Study(Trial { crowd, flights: 20 }, strategy)
}

pub fn ticks_to_board(line: [Passenger]) -> Int {
  var ticks = 0
  _ = board(line, _ => ticks += 1)
  ticks
}

// How many ticks the last person in the line spends at the given spots, apart from waiting.
pub fn ticks_spent(line: [Passenger], is_counted: fn(Spot) -> Bool) -> Int {
  var ticks = 0
  _ = board(line, boarding => {
    :in_aisle(spot) = boarding.aisle.places[line.size - 1] else return
    if spot.ticks_left > 0 and is_counted(spot) { ticks += 1 }
  })

  ticks
}

// Says whether a count is within four standard deviations of what chance would give.
pub fn is_by_chance(count: Int, tries: Int, odds: F64) -> Bool {
  tries >= 1000
    and (F64(count) - F64(tries) * odds).abs() <= 4.0 * (F64(tries) * odds * (1.0 - odds)).sqrt()
}
