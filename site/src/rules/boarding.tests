import ../testing/flights { line_for, ticks_spent, ticks_to_board, traveler }
import ../testing/plain_boarding { Cabin }
import ../testing/plain_gate { plain_line }
import ./bag_rule { BagRule }
import ./load { Crowd, TaggingSeconds }
import ./patterns { Pattern }
import ./strategy { Strategy }
import ./study { Trial }

// What one person does from the gate to their seat, as (task, cell), leaving out the walking.
fn stops(line: [Passenger], who: Size) -> List<(Task, Cell)> {
  var seen = List<(Task, Cell)>()
  _ = board(line, boarding => {
    :in_aisle(spot) = boarding.aisle.places[who] else return
    if spot.task is :walking | :carrying { return }
    if seen.last() != (spot.task, spot.cell) { seen.push((spot.task, spot.cell)) }
  })

  seen
}

// Passing the gate takes 1 tick and the scan 6. Row 1 is then 12 cells away.
test "one passenger takes the time to walk, stow and sit" {
  expect ticks_to_board([traveler("1C")]) == 1 + 6 + 12 * 2 + 4
  expect ticks_to_board([traveler("10C", pace: 3)]) == 1 + 6 + 21 * 3 + 4
  expect ticks_to_board([traveler("1A")]) == 1 + 6 + 12 * 2 + 4 + 2 * 2
  expect ticks_to_board([traveler("1C", lift: 20)]) == 1 + 6 + 12 * 2 + 20 + 4
  expect ticks_to_board([]) == 0
}

test "someone whose bag was checked takes longer at the scan, and then boards with no bag" {
  seconds = each(0, 5, 20)
  tagged = Passenger { ..traveler("1C"), tagging: seconds }
  expect ticks_to_board([tagged]) == 1 + 6 + 2 * seconds + 12 * 2 + 4
  expect ticks_spent([tagged], spot => spot.cell == 0) == 6 + 2 * seconds
}

test "nobody gets past someone who is stowing a bag" {
  // 1C leaves the aisle at tick 55. Then 2C crosses two cells, and sits.
  expect ticks_to_board([traveler("1C", lift: 20), traveler("2C")]) == 55 + 2 * 2 + 4

  // The other way round, they stow at the same time.
  both = [traveler("2C", lift: 20), traveler("1C", lift: 20)]
  expect ticks_to_board(both) == 1 + 6 + 6 + 12 * 2 + 20 + 4
}

test "two people stand up into cells of their own to let a window passenger in" {
  line = [traveler("30B"), traveler("30C"), traveler("30A")]
  expect stops(line, 0) == [(:sitting, 41), (:standing, 42)]
  expect stops(line, 1) == [(:sitting, 41), (:standing, 43)]
  expect stops(line, 2) == [(:shuffling, 41)]

  // 30B arrives at tick 87 and is in by 95. 30C is in by 101, and 30A then takes 2 + 8 + 2 * 16.
  expect ticks_to_board(line) == 143
}

test "nobody stands up for someone across the aisle, or nearer to it" {
  expect stops([traveler("4D"), traveler("4A")], 0) == [(:sitting, 15)]
  expect stops([traveler("4A"), traveler("4C")], 0) == [(:sitting, 15)]
}

fn twelve_bags_in_rows_4_and_5() -> List<Passenger> {
  names = "5A 5F 5B 5E 5C 5D 4A 4F 4B 4E 4C 4D".words().list()
  names.map(name => traveler(name, lift: 10))
}

test "someone who sees that their bins are full stows their bag a row before them" {
  // The one in 2A takes so long that the bins have filled before 6C comes by.
  line = twelve_bags_in_rows_4_and_5() + [traveler("2A", lift: 60), traveler("6C", lift: 10)]
  expect stops(line, 13) == [(:stowing, 14), (:sitting, 17)]
  expect board(line, _ => {}).bins.spaces_taken[..4] == [2, 0, 6, 6]
}

test "someone who finds the bin over their seat full hunts for another" {
  line = "3A 3B 3C 2A 2B 2C 1C".words().list().map(name => traveler(name, lift: 10))
  expect stops(line, 6) == [(:hunting, 12), (:stowing, 12), (:sitting, 12)]
  expect board(line, _ => {}).bins.spaces_taken[..2] == [6, 1]
}

test "a hunt ends after six bins, even when the whole aircraft is full" {
  line = load.passengers(Crowd { seats_sold: 100, with_bags: 100 }, 1)
  var longest = 0
  _ = board(line, boarding => {
    for place in boarding.aisle.places {
      if place is :in_aisle(spot) and spot.task == :hunting {
        longest = max(longest, spot.ticks_left)
      }
    }
  })

  expect longest == 6 * 4
}

test "a bag has no bin only if all twenty were full, however long its hunt was" {
  full_load = load.passengers(Crowd { seats_sold: 100, with_bags: 100 }, 1)
  expect [119, 120, 121, 180].map(bags => board(full_load[..bags], _ => {}).bags_with_no_bin)
    == [0, 0, 1, 60]
}

test "people move one cell at a time, and each bag is stowed while there's room" (
  crowd: Crowd,
  flight: u8,
  pattern: Pattern,
) {
  set_time_limit(2m)
  line = line_for(crowd, flight, pattern)
  var before = List.filled(line.size, Place.at_gate)
  boarded = board(line, boarding => {
    for occupant in boarding.aisle.cells {
      who = occupant else continue
      expect can_follow(before[who], boarding.aisle.places[who])
    }

    before = boarding.aisle.places
  })

  expect boarded.bins.spaces_taken.sum() == min(120, line.count(it => it.bag is not none))
}

fn can_follow(before: Place, after: Place) -> Bool {
  :in_aisle(to) = after else return false
  match before {
    :at_gate => to.cell == 0
    :in_aisle(from) => to.cell == from.cell or to.cell == from.cell + 1
    :seated(_) => to.task == :standing
  }
}

fn expect_to_match_the_model(line: [Passenger]) {
  var model = Cabin(line)
  _ = board(line, now => {
    expect model.places.any(place => place is not :seated(_))
    model.tick()
    expect now.aisle.places == model.places
    expect now.bins.spaces_taken.map(count => Int(count)) == model.spaces_taken
    expect now.bags_with_no_bin == model.with_no_bin
  })
}

test "a full flight, with more bags than fit, boards tick for tick as the model does" {
  crowd = Crowd { seats_sold: 100, with_bags: 90 }
  expect_to_match_the_model(line_for(crowd, 1, each(Pattern.all)))
}

test "any flight boards tick for tick as the model does" (
  crowd: Crowd,
  flight: u8,
  pattern: Pattern,
) {
  set_time_limit(2m)
  expect_to_match_the_model(line_for(crowd, flight, pattern))
}

test "a flight with checked bags boards tick for tick as the model does, lined up by row or not" (
  crowd: Crowd,
  flight: u8,
  pattern: Pattern,
  rule: BagRule,
  tagging: TaggingSeconds,
  is_by_row: Bool,
) {
  set_time_limit(2m)
  strategy = Strategy { painting: pattern.painting(), bag_rule: rule, is_by_row }
  expect_to_match_the_model(plain_line(Trial { crowd, tagging }, flight, strategy))
}
