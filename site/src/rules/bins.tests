import ../testing/flights { seat }

fn with_full(full: [Bin]) -> Bins {
  Bins { spaces_taken: List.filled_by(bin_count, bin => if full.has(bin) { 6 } else { 5 }) }
}

// Rows 7 to 9 are under bins 4 and 5.
test "a hunt goes overhead, across the aisle, toward the door and then aft" {
  expect with_full([]).hunt(seat("8E")) == Find { bin: 5, full_bins: 0 }
  expect with_full([5]).hunt(seat("8E")) == Find { bin: 4, full_bins: 1 }
  expect with_full([4, 5]).hunt(seat("8E")) == Find { bin: 3, full_bins: 2 }
  expect with_full([2, 3, 4, 5]).hunt(seat("8E")) == Find { bin: 7, full_bins: 4 }
  expect with_full([2, 3, 4, 5]).hunt(seat("8A")) == Find { bin: 6, full_bins: 4 }
}

test "when every bin is full, the hunt opens them all and finds nothing" {
  bins = Bins { spaces_taken: List.filled(bin_count, 6) }
  expect bins.hunt(seat("1A")) == Find { bin: none, full_bins: 20 }
}

test "someone stops early only just before their own bins, and only if both are full" {
  row_6 = 5
  expect with_full([4, 5]).last_chance(row_6, seat("9F")) == 3
  expect with_full([3, 4, 5]).last_chance(row_6, seat("9F")) == 2
  expect with_full([2, 3, 4, 5]).last_chance(row_6, seat("9F")) is none
  expect with_full([5]).last_chance(row_6, seat("9F")) is none
  expect with_full([4, 5]).last_chance(row_6 - 1, seat("9F")) is none
}
