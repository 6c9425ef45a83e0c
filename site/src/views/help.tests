// Every number that "How it works" gives is measured here, on the simulation itself.
import test_tabs { css, open_tab }
import ../rules/bag_rule { parse_limit }
import ../rules/boarding { board }
import ../rules/cabin { row_of }
import ../rules/gate
import ../rules/load { Crowd, Passenger, ticks_per_second }
import ../rules/patterns { Pattern }
import ../rules/study { Trial }
import ../testing/flights { ticks_spent, traveler }

with test_tabs

fn assumptions() -> Text {
  tab = open_tab("/")
  tab.click("How it works")
  tab.texts(css(".assumptions dd")).join(" ")
}

// Half a second shows as ".5", so that it can't pass for a whole one.
fn seconds(ticks: Int) -> Text {
  (F64(ticks) / F64(ticks_per_second)).to_fixed(if ticks % ticks_per_second == 0 { 0 } else { 1 })
}

fn span(ticks: [Int]) -> Text {
  "{seconds(ticks.sorted()[0])} to {seconds(ticks.sorted()[ticks.size - 1])} seconds"
}

fn in_words(number: Int) -> Text { "no one two three four five six".words().list()[number] }

fn twenty_flights() -> List<List<Passenger>> {
  List.filled_by(20, i => load.passengers(Crowd {}, i + 1))
}

test "people walk and lift as quickly and as slowly as the help says" {
  everyone = twenty_flights().flat_map(flight => flight)
  walks = everyone.map(it => ticks_spent([it], spot => spot.cell == 5))
  lifts = everyone.map(it => ticks_spent([it], spot => spot.task == :stowing)).filter(it => it > 0)

  help = assumptions()
  expect help.contains("People take {span(walks)} to walk a row.")
  expect help.contains("lifting one takes {span(lifts)}.")
}

test "a scan and a family are as the help says" {
  scan = ticks_spent([traveler("1C")], spot => spot.cell == 0)
  sizes = twenty_flights().flat_map(flight => {
    flight.map(one => flight.count(other => other.party == one.party))
  })

  families = sizes.filter(size => size > 1).sorted()
  (smallest, largest) = (in_words(families[0]), in_words(families[families.size - 1]))

  help = assumptions()
  expect help.contains("a pass takes {seconds(scan)} seconds to scan.")
  expect help.contains("A family of {smallest} to {largest} sits together")
}

test "a line by row begins and ends as the help says" {
  full_load = load.passengers(Crowd { seats_sold: 100 }, 1)
  line = gate.line_up(full_load, Pattern.one_group.painting(), is_by_row: true)
  rows = line.map(it => row_of(it.passenger.seat) + 1)
  expect assumptions().contains("row {rows[0]} first, and row {rows[rows.size - 1]} last.")
}

test "a bag limit and the tagging time are as the help says" {
  limits = List.filled_by(200, n => n - 10).filter(n => parse_limit("{n}") is not none)
  tagged = Passenger { ..traveler("1C"), tagging: Trial {}.tagging }
  scans = [traveler("1C"), tagged].map(it => ticks_spent([it], spot => spot.cell == 0))

  help = assumptions()
  expect help.contains("how many bags may board, from {limits[0]} to {limits[limits.size - 1]},")
  expect help.contains("tagging a bag, which is {seconds(scans[1] - scans[0])} seconds at first.")
}

fn ticks_going_in(names: Str) -> Int {
  line = names.words().list().map(name => traveler(name))
  ticks_spent(line, spot => spot.task is :sitting | :shuffling)
}

test "sitting down takes as long as the help says" {
  alone = ["9A", "9B", "9C", "9D", "9E", "9F"].map(name => ticks_going_in(name))
  for_one = ticks_going_in("9C 9B") - ticks_going_in("9B")
  expect ticks_going_in("9E 9D 9F") - ticks_going_in("9F") == 2 * for_one
  expect assumptions()
    .contains("Sitting down takes {span(alone)}, and {seconds(for_one)} more for each neighbor")
}

test "the bins hold as much, and a hunt takes as long, as the help says" {
  full_load = load.passengers(Crowd { seats_sold: 100, with_bags: 100 }, 1)
  bags = board(full_load, _ => {}).bins.spaces_taken
  expect bags.all(count => count == bags[0])

  // The last in each line finds one bin full, and then all of them.
  line = "3A 3B 3C 2A 2B 2C 1C".words().list().map(name => traveler(name, lift: 10))
  for_one = ticks_spent(line, spot => spot.task == :hunting)
  most = ticks_spent(full_load, spot => spot.task == :hunting) / for_one

  help = assumptions()
  expect help.contains("Each of the {bags.size} bins holds {bags[0]} bags")
  expect help.contains("has no bin when it boarded and all {bags.size} bins were full.")
  expect help.contains(
    "at {seconds(for_one)} seconds for each full bin, and after {in_words(most)} bins"
  )
}
