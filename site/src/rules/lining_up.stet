// What a line at the gate has to be like. None of this runs. The claims in gate.stet are written in
// it.
import ./cabin { Row, row_count, row_of }
import ./gate { Called }
import ./load { Party, Passenger }
import ./manners { is_in_the_way }
import ./painting { Group, Painting }

// Everyone boards with the earliest group that anyone in their party holds.
pub spec fn has_earliest_groups(
  line: [Called],
  passengers: [Passenger],
  painting: Painting,
) -> Bool {
  every called in line {
    is_held(called.group, called.passenger.party, passengers, painting)
      and every member in passengers {
        if member.party == called.passenger.party { called.group <= painting.group_of(member.seat) }
      }
  }
}

pub spec fn has_groups_in_order(line: [Called]) -> Bool {
  every later in 0..line.size {
    every earlier in 0..later { line[earlier].group <= line[later].group }
  }
}

// No stranger comes between two members of a family.
pub spec fn has_families_together(line: [Called]) -> Bool {
  every last in 0..line.size {
    every between in 0..last {
      every first in 0..between {
        party = line[last].passenger.party
        if line[first].passenger.party == party { line[between].passenger.party == party }
      }
    }
  }
}

// A family sends its window seat in first, so that its members seldom stand up for each other.
pub spec fn has_windows_first(line: [Called]) -> Bool {
  every later in 0..line.size {
    every earlier in 0..later {
      (ahead, behind) = (line[earlier].passenger, line[later].passenger)
      if ahead.party == behind.party { not is_in_the_way(ahead.seat, behind.seat) }
    }
  }
}

// A group's parties keep the order that they reached the gate in, whatever their sizes and seats.
pub spec fn goes_by_arrival(line: [Called]) -> Bool {
  every later in 0..line.size {
    every earlier in 0..later {
      if line[earlier].group == line[later].group {
        line[earlier].passenger.party <= line[later].passenger.party
      }
    }
  }
}

// A group's parties line up from the back, and those with the same rows keep the order that they
// reached the gate in. A family's own members go from the back too.
pub spec fn goes_by_row(line: [Called], passengers: [Passenger]) -> Bool {
  every later in 0..line.size {
    every earlier in 0..later {
      (ahead, behind) = (line[earlier].passenger, line[later].passenger)
      if line[earlier].group == line[later].group {
        if ahead.party == behind.party {
          row_of(ahead.seat) >= row_of(behind.seat)
        } else {
          is_before_by_row(ahead.party, behind.party, passengers)
        }
      }
    }
  }
}

spec fn is_before_by_row(one: Party, other: Party, passengers: [Passenger]) -> Bool {
  if rear_row(one, passengers) != rear_row(other, passengers) {
    rear_row(one, passengers) > rear_row(other, passengers)
  } else if front_row(one, passengers) != front_row(other, passengers) {
    front_row(one, passengers) > front_row(other, passengers)
  } else {
    one < other
  }
}

pub spec fn rear_row(party: Party, passengers: [Passenger]) -> Row {
  rows_of(party, passengers).max() else 0
}

pub spec fn front_row(party: Party, passengers: [Passenger]) -> Row {
  rows_of(party, passengers).min() else row_count - 1
}

spec fn rows_of(party: Party, passengers: [Passenger]) -> [Row] {
  passengers.filter(it => it.party == party).map(it => row_of(it.seat))
}

pub spec fn is_held(
  group: Group,
  party: Party,
  passengers: [Passenger],
  painting: Painting,
) -> Bool {
  any member in passengers {
    member.party == party and painting.group_of(member.seat) == group
  }
}
