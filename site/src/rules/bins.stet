// The overhead bins. Each stretch of three rows has one on the left and one on the right.
import ./cabin { Row, Seat, is_on_left, row_count, row_of }

pub const rows_per_bin = 3
pub const bags_per_bin = 6
pub const bin_count: Int = 2 * row_count / rows_per_bin

// Bins 0 and 1 are over the first three rows, and the even ones are on the left.
pub type Bin = Int where 0 <= it < bin_count

// How many of one bin's spaces are in use.
pub type BinFill = Int where 0 <= it <= bags_per_bin

// A space counts as taken from when it's chosen, which is before the bag is lifted into it.
pub type Bins { pub readonly spaces_taken: List<BinFill> } where spaces_taken.size == bin_count

pub fn Bins.new() -> Bins { Bins { spaces_taken: List.filled(bin_count, 0) } }

pub fn Bins.has_room(self, bin: Bin) -> Bool { @spaces_taken[bin] < bags_per_bin }

pub fn Bins.take_space(edit self, bin: Bin) {
  proved require @has_room(bin)

  @spaces_taken[bin] += 1
}

// Where a hunt ended, and how many full bins were opened on the way. There's no bin if the
// aircraft is out of space.
pub data Find { bin: Bin?, full_bins: Int } where 0 <= full_bins <= bin_count

// Tries the bin over the seat, then the one across the aisle, and then further and further away.
pub fn Bins.hunt(self, seat: Seat) -> Find {
  // A bag has no bin only when every bin is full.
  claim if result.bin is some(bin) {
    @has_room(bin)
  } else {
    every bin: Bin { @spaces_taken[bin] == bags_per_bin }
  }

  var nearest: Bin? = none
  for bin in 0..bin_count {
    if not @has_room(bin) { continue }
    if nearest is some(best) and reach(seat, best) <= reach(seat, bin) { continue }
    nearest = bin
  }

  found = nearest else return Find { bin: none, full_bins: bin_count }
  var full_bins = 0
  for bin in 0..bin_count {
    if reach(seat, bin) < reach(seat, found) { full_bins += 1 }
  }

  Find { bin: found, full_bins }
}

// Puts the bins in the order that they're tried. Of two that are equally far, the one toward the
// door comes first, since it's on the way out.
fn reach(seat: Seat, bin: Bin) -> Int {
  stretches_aft = bin / 2 - row_of(seat) / rows_per_bin
  is_across = (bin % 2 == 0) != is_on_left(seat)
  4 * stretches_aft.abs()
    + (if stretches_aft > 0 { 2 } else { 0 })
    + (if is_across { 1 } else { 0 })
}

// Someone who is about to come under their own two bins, and sees that both are full, uses one of
// those that they're passing. This returns it, if they should stop beside `row`.
pub fn Bins.last_chance(self, row: Row, seat: Seat) -> Bin? {
  claim if result is some(bin) { @has_room(bin) }

  first_row = row_of(seat) - row_of(seat) % rows_per_bin
  if row != first_row - 1 or @room_over(first_row, seat) is not none { return none }
  @room_over(row, seat)
}

// One of the two bins over a row that has room, on the seat's side if it can be.
fn Bins.room_over(self, row: Row, seat: Seat) -> Bin? {
  left = row / rows_per_bin * 2
  (near, far) = if is_on_left(seat) { (left, left + 1) } else { (left + 1, left) }
  if @has_room(near) { near } else if @has_room(far) { far } else { none }
}
