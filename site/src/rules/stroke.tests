import ../testing/flights { seat }
import ./cabin { seat_name }

fn dragged(tool: Tool, path: Str, is_mirrored: Bool = false) -> Text {
  stops = path.words().list().map(seat)
  var stroke = Stroke(tool, stops[0])
  for stop in stops[1..] { stroke.move_to(stop) }
  stroke.seats(is_mirrored).sorted().map(seat_name).join(" ")
}

test "a block shrinks again when the pointer comes back" {
  expect dragged(:block, "3B 9F 2A") == "2A 2B 3A 3B"
}

test "a brush keeps its trail, and leaves no gaps when it's moved quickly" {
  expect dragged(:brush, "1A 4A 4C") == "1A 2A 3A 4A 4B 4C"
  expect dragged(:brush, "4D 1A 1A") == "1A 2B 3C 4D"
}

test "mirroring adds each seat's opposite, once" {
  expect dragged(:block, "1A 2A", is_mirrored: true) == "1A 1F 2A 2F"
  expect dragged(:block, "1B 1D", is_mirrored: true) == "1B 1C 1D 1E"
}

test "a stroke covers both of its ends" (tool: Tool, from: Seat, to: Seat) {
  var stroke = Stroke(tool, from)
  stroke.move_to(to)
  expect stroke.seats(false).has(from) and stroke.seats(false).has(to)
}
