// Where things are in a drawing of the cabin. It's seen from above with the nose to the left, and
// the aisle runs along y = 0.
import ../rules/aisle { Cell, bridge_cells }
import ../rules/bins { Bin, rows_per_bin }
import ../rules/cabin { Column, Seat, column_count, column_of, row_count, row_of, seat_at }

pub data Point { x: F64, y: F64 }

pub const row_pitch = 32.0
pub const seat_pitch = 29.0
const first_row_x = 130.0
const aisle_seat_y = 31.0

pub const length = 1200.0
pub const half_width = 130.0

pub fn row_x(row: Int) -> F64 { first_row_x + row_pitch * F64(row) }

// Seat A is on the aircraft's left, which is at the bottom.
pub fn column_y(column: Column) -> F64 {
  if column < 3 {
    aisle_seat_y + seat_pitch * F64(2 - column)
  } else {
    -aisle_seat_y - seat_pitch * F64(column - 3)
  }
}

pub fn seat_point(seat: Seat) -> Point {
  Point { x: row_x(row_of(seat)), y: column_y(column_of(seat)) }
}

// Someone who is seated is drawn clear of the backrest.
pub fn sitter_point(seat: Seat) -> Point {
  Point { ..seat_point(seat), x: seat_point(seat).x - 2.0 }
}

pub fn bin_point(bin: Bin) -> Point {
  Point { x: row_x(bin / 2 * rows_per_bin + 1), y: if bin % 2 == 0 { 110.0 } else { -110.0 } }
}

// The jet bridge runs forward beside the fuselage, and turns in at the door to meet the aisle.
const bridge_y = 143.0
const cells_from_corner_to_aisle = 4

pub fn cell_point(cell: Cell) -> Point {
  before_aisle = bridge_cells - 1 - cell
  if before_aisle <= 0 { return Point { x: row_x(cell - bridge_cells), y: 0.0 } }

  before_corner = max(before_aisle - cells_from_corner_to_aisle, 0)
  across = F64(before_aisle - before_corner) / F64(cells_from_corner_to_aisle)
  Point { x: row_x(before_corner - 1), y: bridge_y * across }
}

pub fn bridge_path() -> Text { "M {cell_point(0).x + 20.0} {bridge_y} H {row_x(-1)} V 116" }

pub fn Point.transform(self) -> Text { "translate({@x.to_fixed(1)} {@y.to_fixed(1)})" }

// The seat that's nearest to the pointer, for an event on a whole drawing that has no apron.
pub fn seat_nearest(event: PointerEvent, is_upright: Bool) -> Seat {
  (along, across) = (event.x / event.width, event.y / event.height)
  (x, y) = if is_upright { (across, 1.0 - along) } else { (along, across) }
  row = ((x * length - first_row_x) / row_pitch).round().to_int_clamped(0, row_count - 1)

  from_aisle = (2.0 * y - 1.0) * half_width
  depth = ((from_aisle.abs() - aisle_seat_y) / seat_pitch).round().to_int_clamped(0, 2)
  seat_at(row, if from_aisle > 0.0 { 2 - depth } else { 3 + depth })
}

// The seat that an arrow key leads to, or none for any other key.
pub fn seat_toward(key: Str, from: Seat, is_upright: Bool) -> Seat? {
  (right, down) = match key {
    "ArrowLeft" => (-1, 0)
    "ArrowRight" => (1, 0)
    "ArrowUp" => (0, -1)
    "ArrowDown" => (0, 1)
    else => return none
  }

  (rows, columns) = if is_upright { (down, right) } else { (right, -down) }
  seat_at(
    (row_of(from) + rows).clamp(0, row_count - 1),
    (column_of(from) + columns).clamp(0, column_count - 1),
  )
}
