// Lines a flight's passengers up in the order that a painting calls them, and by row if the plan
// says so.
import ./cabin { Row, depth, row_count, row_of, seat_count }
import ./load { Party, Passenger, has_no_seat_twice }
import ./manners { is_in_the_way }
import ./painting { Group, Painting, group_count }

// A passenger in the line, with the group that they board in.
pub data Called { passenger: Passenger, group: Group }

pub fn line_up(
  passengers: [Passenger],
  painting: Painting,
  is_by_row: Bool = false,
) -> List<Called> {
  // A plan changes the order of the line, but not who's in it, their bags or their speeds.
  claim is_permutation(result.map(it => it.passenger), passengers)
  claim if has_no_seat_twice(passengers) { has_no_seat_twice(result.map(it => it.passenger)) }

  // Everyone boards with the earliest group that anyone in their party holds.
  claim every called in result {
    every member in passengers {
      if member.party == called.passenger.party { called.group <= painting.group_of(member.seat) }
    }
  }

  claim every called in result {
    is_held(called.group, called.passenger.party, passengers, painting)
  }

  // Groups board in order, and no stranger comes between two members of a family.
  claim every later in 0..result.size {
    every earlier in 0..later { result[earlier].group <= result[later].group }
  }

  claim every last in 0..result.size {
    every between in 0..last {
      every first in 0..between {
        party = result[last].passenger.party
        if result[first].passenger.party == party { result[between].passenger.party == party }
      }
    }
  }

  // Unless a group lines up by row, its parties keep the order that they reached the gate in,
  // whatever their sizes and seats.
  claim every later in 0..result.size {
    every earlier in 0..later {
      if not is_by_row and result[earlier].group == result[later].group {
        result[earlier].passenger.party <= result[later].passenger.party
      }
    }
  }

  // A family sends its window seat in first, so that its members seldom stand up for each other.
  claim every later in 0..result.size {
    every earlier in 0..later {
      (ahead, behind) = (result[earlier].passenger, result[later].passenger)
      if ahead.party == behind.party { not is_in_the_way(ahead.seat, behind.seat) }
    }
  }

  groups = earliest_groups(passengers, painting)
  line = if is_by_row {
    // A family moves as one, so one that sits across two rows stands between them.
    rows = rows_taken(passengers)
    passengers.sorted_by(it => {
      (rear, front) = rows[it.party]
      (groups[it.party], -rear, -front, it.party, -row_of(it.seat), -depth(it.seat))
    })
  } else {
    passengers.sorted_by(it => (groups[it.party], it.party, -depth(it.seat)))
  }

  line.map(passenger => Called { passenger, group: groups[passenger.party] })
}

// The earliest group that each party holds, by the party's number.
fn earliest_groups(passengers: [Passenger], painting: Painting) -> List<Group> {
  claim result.size == seat_count
  claim every member in passengers { result[member.party] <= painting.group_of(member.seat) }
  claim every party: Party {
    result[party] == group_count or is_held(result[party], party, passengers, painting)
  }

  var groups = List<Group>.filled(seat_count, group_count)
  for passenger in passengers {
    groups[passenger.party] = min(groups[passenger.party], painting.group_of(passenger.seat))
  }

  groups
}

// The rearmost and the frontmost row that each party sits in, by the party's number.
fn rows_taken(passengers: [Passenger]) -> List<(Row, Row)> {
  var rows = List<(Row, Row)>.filled(seat_count, (0, row_count - 1))
  for passenger in passengers {
    (rear, front) = rows[passenger.party]
    row = row_of(passenger.seat)
    rows[passenger.party] = (max(rear, row), min(front, row))
  }

  rows
}

spec fn is_held(group: Group, party: Party, passengers: [Passenger], painting: Painting) -> Bool {
  any member in passengers {
    member.party == party and painting.group_of(member.seat) == group
  }
}
