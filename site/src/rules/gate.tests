import ../testing/flights { arriving, is_by_chance, seat, traveler }
import ../testing/plain_gate { plain_by_row }
import ./cabin { column_of, row_of, seat_name }
import ./load { Crowd }
import ./patterns { Pattern }

fn in_party(party: Party, name: Str) -> Passenger { Passenger { ..traveler(name), party } }

fn announced(line: [Called]) -> List<Text> {
  line.map(it => "{seat_name(it.passenger.seat)} in {it.group}")
}

test "groups board in order, and within a group people keep the order they came in" {
  people = [in_party(0, "1C"), in_party(3, "2A"), in_party(1, "3B"), in_party(2, "4F")]
  line = line_up(people, Pattern.outside_in.painting(), is_by_row: false)
  expect announced(line) == ["4F in 1", "2A in 1", "3B in 2", "1C in 3"]
}

test "a family boards together with its earliest group, window seat first" {
  family = [in_party(1, "5C"), in_party(1, "5B"), in_party(1, "5A")]
  strangers = [in_party(0, "9A"), in_party(2, "8A"), in_party(3, "7B")]
  line = line_up(family[..] + strangers, Pattern.outside_in.painting(), is_by_row: false)
  expect announced(line) == ["9A in 1", "5A in 1", "5B in 1", "5C in 1", "8A in 1", "7B in 2"]
}

test "an empty seat's color calls nobody early" {
  line = line_up(arriving("5C+5B"), Pattern.outside_in.painting(), is_by_row: false)
  expect announced(line) == ["5B in 2", "5C in 2"]
}

test "an empty flight has an empty line" {
  expect line_up([], Pattern.one_group.painting(), is_by_row: false).is_empty()
}

fn by_row(parties: Str, painting: Painting = Pattern.one_group.painting()) -> Text {
  line = line_up(arriving(parties), painting, is_by_row: true)
  line.map(it => seat_name(it.passenger.seat)).join(" ")
}

test "by row, each group lines up from the back, and a row keeps the order it came in" {
  expect by_row("3A 17C 30F 17A 9D") == "30F 17C 17A 9D 3A"

  two_groups = Painting.by(it => if it == seat("3A") or it == seat("9D") { 1 } else { 2 })
  expect by_row("3A 17C 30F 17A 9D", painting: two_groups) == "9D 3A 30F 17C 17A"
  expect by_row("") == ""
}

test "by row, a family in one row keeps its place in that row, window seat first" {
  expect by_row("5D 5C+5B+5A 5F 6C") == "6C 5D 5A 5B 5C 5F"
}

test "by row, a family that sits across two rows stands between them, rear row first" {
  expect by_row("5A 6A 5E+5F+6E+6F 6B 5B") == "6A 6B 6F 6E 5F 5E 5A 5B"
  expect by_row("4A+5A 5F+6F 5C") == "6F 5F 5C 5A 4A"
}

test "by row, a family still goes with its earliest group, and stays together however it's spread" {
  expect by_row("9B 5F+6E+6F 7A 2A", painting: Pattern.outside_in.painting()) == "7A 6F 6E 5F 2A 9B"
  expect by_row("15A 1A+30A 29A") == "30A 1A 29A 15A"
}

test "on any flight, the line by row is the plain model's, and no group's rows ever go back up" (
  crowd: Crowd,
  flight: u8,
  groups: [Group; 7],
) {
  painting = Painting.by(it => groups[it % 7])
  people = load.passengers(crowd, flight)
  (off, on) =
    (line_up(people, painting, is_by_row: false), line_up(people, painting, is_by_row: true))
  expect on.map(it => it.passenger) == plain_by_row(off.map(it => it.passenger), painting)
  expect on.map(it => (it.group, -row_of(it.passenger.seat))).is_sorted()
  expect on.sorted_by(it => it.passenger.seat) == off.sorted_by(it => it.passenger.seat)
}

// A party as it comes through the gate, and which quarter of its flight's parties it's in.
data Arrival { leader: Passenger, size: Int, quarter: Int }

// The parties of 300 flights, in the order that they board when everyone is called at once.
fn arrivals() -> List<Arrival> {
  var all = List<Arrival>()
  for flight in 1..=300 {
    var parties = List<Arrival>()
    for called in line_up(
      load.passengers(Crowd {}, flight),
      Pattern.one_group.painting(),
      is_by_row: false,
    ) {
      if parties.last()?.leader.party == called.passenger.party {
        parties[parties.size - 1].size += 1
      } else {
        parties.push(Arrival { leader: called.passenger, size: 1, quarter: 0 })
      }
    }

    for i, party in parties { all.push(Arrival { ..party, quarter: 4 * i / parties.size }) }
  }

  all
}

// Says whether parties of this kind are as likely as any others to be in each quarter of the line.
fn is_spread_evenly(all: [Arrival], is_of_kind: fn(Arrival) -> Bool) -> Bool {
  kind = all.filter(is_of_kind)
  [0, 1, 2, 3].all(quarter => {
    odds = F64(all.count(it => it.quarter == quarter)) / F64(all.size)
    is_by_chance(kind.count(it => it.quarter == quarter), kind.size, odds)
  })
}

test "a party's place in its group doesn't depend on its size, seats, bag or pace" {
  all = arrivals()
  for size in 1..=4 { expect is_spread_evenly(all, it => it.size == size) }
  for block in 0..6 {
    expect is_spread_evenly(all, it => row_of(it.leader.seat) / 5 == block)
  }

  for column in 0..6 {
    expect is_spread_evenly(all, it => column_of(it.leader.seat) == column)
  }

  for pace in 2..=4 { expect is_spread_evenly(all, it => it.leader.pace == pace) }
  expect is_spread_evenly(all, it => it.leader.bag is none)
}

// A line could be even over many flights, and still be in runs on each of them.
test "neither families nor neighbors reach the gate in runs" {
  all = arrivals()
  pairs = List.filled_by(all.size - 1, i => (all[i], all[i + 1]))

  after_families = pairs.filter(((first, _)) => first.size > 1)
  family_odds = F64(after_families.size) / F64(pairs.size)
  families = after_families.count(((_, second)) => second.size > 1)
  expect is_by_chance(families, after_families.size, family_odds)

  in_one_half = pairs.count(((a, b)) => row_of(a.leader.seat) / 15 == row_of(b.leader.seat) / 15)
  expect is_by_chance(in_one_half, pairs.size, 0.5)
}

test "families are as likely to sit in one part of the cabin as in another" {
  all = arrivals()
  odds = F64(all.count(it => it.size > 1)) / F64(all.size)
  for block in 0..6 {
    here = all.filter(it => row_of(it.leader.seat) / 5 == block)
    expect is_by_chance(here.count(it => it.size > 1), here.size, odds)
  }
}
