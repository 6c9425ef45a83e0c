// Where things are in a drawing of the cabin. It's seen from above with the nose to the left, and
// the aisle runs along y = 0.
import ../rules/cabin { Column, Seat, column_of, row_of }

pub data Point { x: F64, y: F64 }

pub const row_pitch = 32.0
pub const seat_pitch = 29.0
const first_row_x = 130.0
const aisle_seat_y = 31.0

pub const length = 1200.0
pub const half_width = 130.0

pub fn row_x(row: Int) -> F64 { first_row_x + row_pitch * F64(row) }

// Seat A is on the aircraft's left, which is at the bottom.
pub fn column_y(column: Column) -> F64 {
  if column < 3 {
    aisle_seat_y + seat_pitch * F64(2 - column)
  } else {
    -aisle_seat_y - seat_pitch * F64(column - 3)
  }
}

pub fn seat_point(seat: Seat) -> Point {
  Point { x: row_x(row_of(seat)), y: column_y(column_of(seat)) }
}

pub fn Point.transform(self) -> Text { "translate({@x.to_fixed(1)} {@y.to_fixed(1)})" }
