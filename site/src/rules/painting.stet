// A painting gives every seat the group that it's called in.
import json { Json }
import ./cabin { Seat, seat_count }

pub const group_count = 6

// Group 1 is called first.
pub type Group = Int where 1 <= it <= group_count

pub type Painting { groups: List<Group> } where groups.size == seat_count
pub Painting is Json

pub fn Painting.by(group_for: fn(Seat) -> Group) -> Painting {
  Painting { groups: List.filled_by(seat_count, seat => group_for(seat)) }
}

pub fn Painting.group_of(self, seat: Seat) -> Group { @groups[seat] }

pub fn Painting.seats_in(self, group: Group) -> Int { @groups.count(other => other == group) }

pub fn Painting.painted(self, seats: [Seat], group: Group) -> Painting {
  claim every seat: Seat {
    result.group_of(seat) == if seats.has(seat) { group } else { @group_of(seat) }
  }

  Painting.by(seat => if seats.has(seat) { group } else { @groups[seat] })
}

// One digit for each seat, from 1A to 30F.
pub fn Painting.digits(self) -> Text { @groups.map(group => "{group}").join("") }

pub fn Painting.from_digits(digits: Str) -> Painting? {
  var groups = List<Group>()
  for digit in digits.bytes { groups.push(try Group.of(try digit.to_digit(10))) }
  if groups.size == seat_count { Painting { groups } } else { none }
}

test "a painting reads back from its digits" (groups: [Group; 7]) {
  painting = Painting.by(seat => groups[seat % 7])
  expect Painting.from_digits(painting.digits()) == painting
}
