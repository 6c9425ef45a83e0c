// Lines a flight's passengers up in the order that a painting calls them, and by row if the plan
// says so.
import ./cabin { Row, depth, row_count, row_of, seat_count }
import ./lining_up {
  front_row, goes_by_arrival, goes_by_row, has_earliest_groups, has_families_together,
  has_groups_in_order, has_windows_first, is_held, rear_row,
}
import ./load { Party, Passenger, has_no_seat_twice }
import ./painting { Group, Painting, group_count }

// A passenger in the line, with the group that they board in.
pub data Called { passenger: Passenger, group: Group }

pub fn line_up(passengers: [Passenger], painting: Painting, is_by_row: Bool) -> List<Called> {
  // A plan changes the order of the line, but not who's in it, their bags or their speeds.
  claim is_permutation(result.map(it => it.passenger), passengers)
  claim if has_no_seat_twice(passengers) { has_no_seat_twice(result.map(it => it.passenger)) }

  // These hold whether or not it's by row.
  claim has_earliest_groups(result, passengers, painting)
  claim has_groups_in_order(result)
  claim has_families_together(result)
  claim has_windows_first(result)

  // This is the order within a group.
  claim if is_by_row { goes_by_row(result, passengers) } else { goes_by_arrival(result) }

  groups = earliest_groups(passengers, painting)
  line = if is_by_row {
    // A family moves as one, so one that sits across two rows stands between them.
    rows = rows_taken(passengers)
    passengers.sorted_by(it => {
      (rear, front) = rows[it.party]
      (groups[it.party], -rear, -front, it.party, -row_of(it.seat), -depth(it.seat))
    })
  } else {
    passengers.sorted_by(it => (groups[it.party], it.party, -depth(it.seat)))
  }

  // In either order, a family's members in one row go from the window to the aisle.
  prove every later in 0..line.size {
    every earlier in 0..later {
      (ahead, behind) = (line[earlier], line[later])
      if ahead.party == behind.party and row_of(ahead.seat) == row_of(behind.seat) {
        depth(ahead.seat) >= depth(behind.seat)
      }
    }
  }

  line.map(passenger => Called { passenger, group: groups[passenger.party] })
}

// Lining up by row only reorders the line. Everyone keeps their group, seat, pace and bag.
pub proof fn by_row_only_reorders(passengers: [Passenger], painting: Painting) {
  claim is_permutation(
    line_up(passengers, painting, is_by_row: true),
    line_up(passengers, painting, is_by_row: false),
  )
}

// The earliest group that each party holds, by the party's number.
fn earliest_groups(passengers: [Passenger], painting: Painting) -> List<Group> {
  claim result.size == seat_count
  claim every member in passengers { result[member.party] <= painting.group_of(member.seat) }
  claim every party: Party {
    result[party] == group_count or is_held(result[party], party, passengers, painting)
  }

  var groups = List<Group>.filled(seat_count, group_count)
  for passenger in passengers {
    groups[passenger.party] = min(groups[passenger.party], painting.group_of(passenger.seat))
  }

  groups
}

// The rearmost and the frontmost row that each party sits in, by the party's number.
fn rows_taken(passengers: [Passenger]) -> List<(Row, Row)> {
  claim result.size == seat_count
  claim every party: Party {
    result[party] == (rear_row(party, passengers), front_row(party, passengers))
  }

  var rows = List<(Row, Row)>.filled(seat_count, (0, row_count - 1))
  for done, passenger in passengers {
    invariant every party: Party {
      rows[party] == (rear_row(party, passengers[..done]), front_row(party, passengers[..done]))
    }

    (rear, front) = rows[passenger.party]
    row = row_of(passenger.seat)
    rows[passenger.party] = (max(rear, row), min(front, row))
  }

  rows
}
