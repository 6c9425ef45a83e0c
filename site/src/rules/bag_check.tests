import ../testing/flights { arriving, rule_of, seat }
import ../testing/plain_gate { plain_check }
import ./bag_rule { BagLimit }
import ./cabin { seat_name }
import ./load { Bag, Crowd }
import ./painting { Group, Painting }
import ./patterns { Pattern }

const light_bag = Bag { ticks_to_lift: 10 }

// Each word is a party, with "b" for someone who has a bag and "-" for someone who has none. In the
// answer, "c" is someone whose bag was checked.
fn under_limit(limit: BagLimit, parties: Str) -> Text {
  var line = List<Called>()
  for party, word in parties.words().list() {
    for letter in word.bytes {
      passenger = Passenger {
        seat: line.size,
        party,
        pace: 2,
        bag: if letter == 'b' { light_bag } else { none },
      }

      line.push(Called { passenger, group: 1 })
    }
  }

  passed = check_bags(line, rule_of(limit: limit), 5)
  passed.chunks_by(it => it.passenger.party).map(party => letters(party)).join(" ")
}

fn letters(line: [Called]) -> Text {
  line
    .map(it => match (it.passenger.bag, it.passenger.tagging) {
      (some(_), none) => "b"
      (none, some(_)) => "c"
      (none, none) => "-"
      else => "both"
    })
    .join("")
}

test "a party that would pass the limit checks all its bags, and a smaller one may keep its own" {
  expect under_limit(3, "b bbb - bb b") == "b ccc - bb c"
}

test "a limit counts bags and not people, and may be met exactly" {
  expect under_limit(2, "b-b- b") == "b-b- c"
  expect under_limit(1, "b-b- b") == "c-c- b"
  expect under_limit(0, "- b -b") == "- c -c"
  expect under_limit(0, "") == ""
}

test "a family's bags go by the group that it boards with" {
  painting = Painting.by(it => if it == seat("5A") { 2 } else { 5 })
  family =
    ["5A", "5B"].map(name => Passenger { seat: seat(name), party: 0, pace: 2, bag: light_bag })
  line = gate.line_up(family, painting, is_by_row: false)
  expect letters(check_bags(line, rule_of(marked: [5]), 5)) == "bb"
  expect letters(check_bags(line, rule_of(marked: [2]), 5)) == "cc"
}

test "a marked group's bags don't count toward the limit" {
  people = ["1A", "1B", "1C"].map(name => Passenger {
    seat: seat(name),
    party: seat(name),
    pace: 2,
    bag: light_bag,
  })

  line = gate.line_up(people, Pattern.outside_in.painting(), is_by_row: false)
  expect letters(check_bags(line, rule_of(limit: 1, marked: [1]), 5)) == "cbc"
}

test "a limit takes the line in its order by row, if it has one" {
  people = arriving("3A 17C 30F 17A 9D").map(it => Passenger { ..it, bag: light_bag })
  for (is_by_row, keepers) in [(false, "3A 17C"), (true, "30F 17C")] {
    line = gate.line_up(people, Pattern.one_group.painting(), is_by_row)
    kept = check_bags(line, rule_of(limit: 2), 5).filter(it => it.passenger.bag is not none)
    expect kept.map(it => seat_name(it.passenger.seat)).join(" ") == keepers
  }
}

test "on any flight, the bags that are checked are those that the plain model checks" (
  crowd: Crowd,
  flight: u8,
  pattern: Pattern,
  rule: BagRule,
  tagging: TaggingSeconds,
  is_by_row: Bool,
) {
  line = gate.line_up(load.passengers(crowd, flight), pattern.painting(), is_by_row)
  expect check_bags(line, rule, tagging).map(it => it.passenger)
    == plain_check(line.map(it => it.passenger), pattern.painting(), rule, tagging)
}
