import ../testing/flights { seat }

test "seats are named from 1A to 30F" {
  expect seat_name(0) == "1A" and seat_name(8) == "2C" and seat_name(179) == "30F"
}

test "a window passenger has to pass the aisle seat and then the middle one" {
  expect seats_in_the_way(seat("7A")).map(seat_name) == ["7C", "7B"]
  expect seats_in_the_way(seat("7F")).map(seat_name) == ["7D", "7E"]
  expect seats_in_the_way(seat("7B")).map(seat_name) == ["7C"]
  expect seats_in_the_way(seat("7E")).map(seat_name) == ["7D"]
  expect seats_in_the_way(seat("7D")).is_empty()
}

test "the opposite seat is as far from the aisle, on the other side" (here: Seat) {
  there = opposite(here)
  expect row_of(there) == row_of(here) and is_on_left(there) != is_on_left(here)
  expect depth(there) == depth(here) and depth(here) == seats_in_the_way(here).size
}
