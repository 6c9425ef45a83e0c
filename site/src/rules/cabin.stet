// The aircraft: a single aisle, with three seats on each side of it.

pub const row_count = 30
pub const column_count = 6
pub const seat_count: Int = row_count * column_count

// Rows count from 0 at the front. Columns go from 0 to 5, for the letters A to F.
pub type Row = Int where 0 <= it < row_count
pub type Column = Int where 0 <= it < column_count
pub type Seat = Int where 0 <= it < seat_count

pub fn seat_at(row: Row, column: Column) -> Seat { row * column_count + column }
pub fn row_of(seat: Seat) -> Row { seat / column_count }
pub fn column_of(seat: Seat) -> Column { seat % column_count }

pub fn is_on_left(seat: Seat) -> Bool { column_of(seat) < 3 }

// How many seats lie between this one and the aisle, which is 2 for a window seat.
pub fn depth(seat: Seat) -> Int {
  if is_on_left(seat) { 2 - column_of(seat) } else { column_of(seat) - 3 }
}

// The seats that someone has to get past to reach this one, starting at the aisle.
pub fn seats_in_the_way(seat: Seat) -> List<Seat> {
  match column_of(seat) {
    0 => [seat + 2, seat + 1]
    1 => [seat + 1]
    4 => [seat - 1]
    5 => [seat - 2, seat - 1]
    else => []
  }
}

// The matching seat on the other side of the aisle.
pub fn opposite(seat: Seat) -> Seat { seat_at(row_of(seat), column_count - 1 - column_of(seat)) }

pub fn letter(column: Column) -> Str { "ABCDEF"[column..column + 1] }

// The name on a boarding pass, such as "12C".
pub fn seat_name(seat: Seat) -> Text { "{row_of(seat) + 1}{letter(column_of(seat))}" }
