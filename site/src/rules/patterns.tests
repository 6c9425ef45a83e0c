import ../testing/flights { seat }
import ./clock
import ./load { Crowd }
import ./strategy { Strategy }
import ./study { Study, Trial }

fn groups(pattern: Pattern, names: [Str]) -> List<Group> {
  names.map(name => pattern.painting().group_of(seat(name)))
}

test "each pattern paints what its summary says" {
  expect groups(:back_to_front, ["30A", "26F", "25A", "6C", "5D", "1A"]) == [1, 1, 2, 5, 6, 6]
  expect groups(:front_to_back, ["30A", "26F", "25A", "6C", "5D", "1A"]) == [6, 6, 5, 2, 1, 1]
  expect groups(:outside_in, ["9A", "9B", "9C", "9D", "9E", "9F"]) == [1, 2, 3, 3, 2, 1]
  expect groups(:pyramid, ["30A", "21B", "20F", "20E", "10A", "1C"]) == [1, 2, 2, 3, 3, 5]
  expect groups(:alternate_rows, ["30A", "29F", "30B", "29E", "2C", "1D"]) == [1, 2, 3, 4, 5, 6]
  expect Pattern.one_group.painting().seats_in(1) == 180
}

test "painting changes just the given seats" {
  painting = Pattern.one_group.painting().painted([seat("3A"), seat("30F")], 4)
  expect painting.group_of(seat("3A")) == 4 and painting.group_of(seat("30F")) == 4
  expect painting.seats_in(4) == 2 and painting.seats_in(1) == 178
}

const starting_patterns: List<Pattern> = [:back_to_front, :outside_in, :pyramid, :one_group]

fn starting_studies(trial: Trial) -> List<Study> {
  starting_patterns.map(pattern => Study(trial, Strategy.only(pattern.painting())))
}

test "the starting plans take their known times, with families and without" {
  set_time_limit(2m)
  expect starting_studies(Trial { flights: 500 }).map(it => clock.time(it.typical_ticks()))
    == ["26:21", "16:13", "16:45", "19:27"]

  alone = starting_studies(Trial { crowd: Crowd { in_families: 0 }, flights: 100 })
  expect alone.map(it => "{clock.time(it.typical_ticks())} {clock.time(it.slow_ticks())}")
    == ["26:19 28:32", "15:03 16:29", "14:55 15:56", "18:41 20:42"]
}
