// Lines a flight's passengers up in the order that a painting calls them, and by row if the plan
// says so.
import ./cabin { Row, depth, row_count, row_of, seat_count }
import ./load { Party, Passenger, has_no_seat_twice }
import ./manners { is_in_the_way }
import ./painting { Group, Painting, group_count }

// A passenger in the line, with the group that they board in.
pub data Called { passenger: Passenger, group: Group }

pub fn line_up(passengers: [Passenger], painting: Painting, is_by_row: Bool) -> List<Called> {
  // A plan changes the order of the line, but not who's in it, their bags or their speeds.
  claim is_permutation(result.map(it => it.passenger), passengers)
  claim if has_no_seat_twice(passengers) { has_no_seat_twice(result.map(it => it.passenger)) }

  // Everyone boards with the earliest group that anyone in their party holds.
  claim every called in result {
    every member in passengers {
      if member.party == called.passenger.party { called.group <= painting.group_of(member.seat) }
    }
  }

  claim every called in result {
    is_held(called.group, called.passenger.party, passengers, painting)
  }

  // Groups board in order, and no stranger comes between two members of a family.
  claim every later in 0..result.size {
    every earlier in 0..later { result[earlier].group <= result[later].group }
  }

  claim every last in 0..result.size {
    every between in 0..last {
      every first in 0..between {
        party = result[last].passenger.party
        if result[first].passenger.party == party { result[between].passenger.party == party }
      }
    }
  }

  // Unless a group lines up by row, its parties keep the order that they reached the gate in,
  // whatever their sizes and seats.
  claim every later in 0..result.size {
    every earlier in 0..later {
      if not is_by_row and result[earlier].group == result[later].group {
        result[earlier].passenger.party <= result[later].passenger.party
      }
    }
  }

  // By row, a group's parties line up from the back, and those with the same rows keep the order
  // that they reached the gate in. A family's own members go from the back too.
  claim every later in 0..result.size {
    every earlier in 0..later {
      (ahead, behind) = (result[earlier].passenger, result[later].passenger)
      if is_by_row and result[earlier].group == result[later].group {
        if ahead.party == behind.party {
          row_of(ahead.seat) >= row_of(behind.seat)
        } else {
          is_before_by_row(ahead.party, behind.party, passengers)
        }
      }
    }
  }

  // So nobody follows a person of their group who sits further forward, unless that person is
  // keeping up with family who sit at least as far back.
  claim every later in 0..result.size {
    every earlier in 0..later {
      if is_by_row and result[earlier].group == result[later].group {
        any member in passengers {
          member.party == result[earlier].passenger.party
            and row_of(member.seat) >= row_of(result[later].passenger.seat)
        }
      }
    }
  }

  // A family sends its window seat in first, so that its members seldom stand up for each other.
  claim every later in 0..result.size {
    every earlier in 0..later {
      (ahead, behind) = (result[earlier].passenger, result[later].passenger)
      if ahead.party == behind.party { not is_in_the_way(ahead.seat, behind.seat) }
    }
  }

  groups = earliest_groups(passengers, painting)
  line = if is_by_row {
    // A family moves as one, so one that sits across two rows stands between them.
    rows = rows_taken(passengers)
    passengers.sorted_by(it => {
      (rear, front) = rows[it.party]
      (groups[it.party], -rear, -front, it.party, -row_of(it.seat), -depth(it.seat))
    })
  } else {
    passengers.sorted_by(it => (groups[it.party], it.party, -depth(it.seat)))
  }

  line.map(passenger => Called { passenger, group: groups[passenger.party] })
}

// Lining up by row only reorders the line. Everyone keeps their group, seat, pace and bag.
pub proof fn by_row_only_reorders(passengers: [Passenger], painting: Painting) {
  claim is_permutation(
    line_up(passengers, painting, is_by_row: true),
    line_up(passengers, painting, is_by_row: false),
  )
}

// The earliest group that each party holds, by the party's number.
fn earliest_groups(passengers: [Passenger], painting: Painting) -> List<Group> {
  claim result.size == seat_count
  claim every member in passengers { result[member.party] <= painting.group_of(member.seat) }
  claim every party: Party {
    result[party] == group_count or is_held(result[party], party, passengers, painting)
  }

  var groups = List<Group>.filled(seat_count, group_count)
  for passenger in passengers {
    groups[passenger.party] = min(groups[passenger.party], painting.group_of(passenger.seat))
  }

  groups
}

// The rearmost and the frontmost row that each party sits in, by the party's number.
fn rows_taken(passengers: [Passenger]) -> List<(Row, Row)> {
  claim result.size == seat_count
  claim every party: Party {
    result[party].0 == 0 or sits_in(result[party].0, party, passengers)
  }

  claim every member in passengers { result[member.party].0 >= row_of(member.seat) }
  claim every member in passengers {
    result[member.party]
      == (rear_row(member.party, passengers), front_row(member.party, passengers))
  }

  var rows = List<(Row, Row)>.filled(seat_count, (0, row_count - 1))
  for done, passenger in passengers {
    invariant every party: Party {
      rows[party] == (rear_row(party, passengers[..done]), front_row(party, passengers[..done]))
    }

    (rear, front) = rows[passenger.party]
    row = row_of(passenger.seat)
    rows[passenger.party] = (max(rear, row), min(front, row))
  }

  rows
}

spec fn is_held(group: Group, party: Party, passengers: [Passenger], painting: Painting) -> Bool {
  any member in passengers {
    member.party == party and painting.group_of(member.seat) == group
  }
}

spec fn rows_of(party: Party, passengers: [Passenger]) -> [Row] {
  passengers.filter(it => it.party == party).map(it => row_of(it.seat))
}

spec fn rear_row(party: Party, passengers: [Passenger]) -> Row {
  rows_of(party, passengers).max() else 0
}

spec fn front_row(party: Party, passengers: [Passenger]) -> Row {
  rows_of(party, passengers).min() else row_count - 1
}

spec fn is_before_by_row(one: Party, other: Party, passengers: [Passenger]) -> Bool {
  if rear_row(one, passengers) != rear_row(other, passengers) {
    rear_row(one, passengers) > rear_row(other, passengers)
  } else if front_row(one, passengers) != front_row(other, passengers) {
    front_row(one, passengers) > front_row(other, passengers)
  } else {
    one < other
  }
}

spec fn sits_in(row: Row, party: Party, passengers: [Passenger]) -> Bool {
  any member in passengers { member.party == party and row_of(member.seat) == row }
}
