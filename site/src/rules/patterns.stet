// Well-known ways to board, which a plan can start from.
import ./cabin { Seat, depth, row_count, row_of }
import ./painting { Group, Painting, group_count }

pub table Pattern | title: Str        | summary: Str {
  back_to_front   | "Back to front"   | "Blocks of five rows, from the tail"
  outside_in      | "Outside in"      | "Windows, then middles, then aisles"
  pyramid         | "Reverse pyramid" | "From the rear windows to the front aisles"
  alternate_rows  | "Alternate rows"  | "Outside in, every other row at a time"
  front_to_back   | "Front to back"   | "Blocks of five rows, from the nose"
  one_group       | "One group"       | "Everyone is called at once"
}

pub fn Pattern.painting(self) -> Painting { Painting.by(seat => @group_for(seat)) }

fn Pattern.group_for(self, seat: Seat) -> Group {
  row = row_of(seat)
  block = row * group_count / row_count
  from_window = 2 - depth(seat)
  match self {
    :back_to_front => group_count - block
    :outside_in => 1 + from_window
    :pyramid => 1 + from_window + (row_count - 1 - row) / 10
    :alternate_rows => 1 + 2 * from_window + (row + 1) % 2
    :front_to_back => 1 + block
    :one_group => 1
  }
}
