// The seats that one drag of the pointer covers.
import ./cabin { Seat, column_of, opposite, row_of, seat_at }

// A block is the rectangle between where the drag began and where it is now. A brush covers every
// seat that it passes over.
pub table Tool | title: Str {
  block        | "Block"
  brush        | "Brush"
}

pub type Stroke { tool: Tool, first: Seat, last: Seat, covered: Set<Seat> }

pub fn Stroke.new(tool: Tool, seat: Seat) -> Stroke {
  Stroke { tool, first: seat, last: seat, covered: Set.of([seat]) }
}

pub fn Stroke.move_to(edit self, seat: Seat) {
  match @tool {
    :block => @covered = Set.of(rectangle(@first, seat))
    :brush => for passed in line(@last, seat) { @covered.add(passed) }
  }

  @last = seat
}

pub fn Stroke.seats(self, is_mirrored: Bool) -> List<Seat> {
  var seats = List<Seat>()
  for seat in @covered {
    seats.push(seat)
    if is_mirrored and not @covered.has(opposite(seat)) { seats.push(opposite(seat)) }
  }

  seats
}

fn rectangle(a: Seat, b: Seat) -> List<Seat> {
  var seats = List<Seat>()
  for row in min(row_of(a), row_of(b))..=max(row_of(a), row_of(b)) {
    for column in min(column_of(a), column_of(b))..=max(column_of(a), column_of(b)) {
      seats.push(seat_at(row, column))
    }
  }

  seats
}

// A quick drag jumps over seats, so this fills in those that come after `from`.
fn line(from: Seat, to: Seat) -> List<Seat> {
  steps = max((row_of(to) - row_of(from)).abs(), (column_of(to) - column_of(from)).abs())
  List.filled_by(
    steps,
    i => seat_at(
      part_way(row_of(from), row_of(to), i + 1, steps),
      part_way(column_of(from), column_of(to), i + 1, steps),
    ),
  )
}

fn part_way(from: Int, to: Int, step: Int, steps: Int) -> Int {
  (from * (steps - step) + to * step + steps / 2) / steps
}
