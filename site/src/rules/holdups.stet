// Watches a boarding, and works out who held up whom.
import ./aisle { Aisle, Task, cell_beside, cell_count }
import ./blame { blame_for, head_of_queue, is_holding_up, ticks_owed }
import ./cabin { Seat, seat_count }
import ./load { Passenger }

pub table Cause | title: Str {
  stowing       | "Lifting bags"
  hunting       | "Hunting for bin space"
  sitting       | "Sitting down"
  shuffling     | "Seat shuffles"
}

// Walking slowly isn't counted as holding anyone up, and standing up is the fault of whoever is
// being let in.
table cause_of(task: Task) -> Cause? {
  :stowing                           => :stowing
  :hunting                           => :hunting
  :sitting                           => :sitting
  :shuffling                         => :shuffling
  :carrying or :walking or :standing => none
}

// What the occupant of one seat cost the others.
pub data Cost {
  // Each person counts once, however long or often they waited.
  people: Int = 0,
  // The ticks that those people lost between them, in the order of Cause.all.
  ticks: List<Int> = List.filled(Cause.all.size, 0),
}

pub fn Cost.ticks_for(self, cause: Cause) -> Int { @ticks[Int(cause)] }

pub fn Cost.add(edit self, other: Cost) {
  @people += other.people
  for i, ticks in other.ticks { @ticks[i] += ticks }
}

pub type Ledger {
  pub readonly by_seat: List<Cost> = List.filled(seat_count, Cost {}),
  // Says for each pair of seats whether the first one's occupant has held up the second's.
  has_held_up: List<Bool> = List.filled(seat_count * seat_count, false),
}
  claim @by_seat.size == seat_count and @has_held_up.size == seat_count * seat_count
  claim every cost in @by_seat { cost.ticks.size == Cause.all.size }

  // Each person counts once for each seat that has held them up.
  claim every seat, cost in @by_seat {
    cost.people == @has_held_up[seat * seat_count..(seat + 1) * seat_count].count(it => it)
  }

pub fn Ledger.new() -> Ledger { Ledger {} }

spec fn Ledger.has_charged(self, culprit: Seat, victim: Seat) -> Bool {
  @has_held_up[culprit * seat_count + victim]
}

// Charges one tick for each person who is kept waiting or standing. A whole queue is charged to
// the person who has stopped at its head.
pub fn Ledger.note(edit self, aisle: Aisle, line: [Passenger]) {
  require aisle.places.size == line.size

  // Each tick that someone loses is charged once, to the seat and the cause that are to blame.
  claim every seat: Seat {
    every cause: Cause {
      @by_seat[seat].ticks_for(cause)
        == (old @by_seat)[seat].ticks_for(cause) + ticks_owed(aisle, line, 0, seat, cause)
    }
  }

  // Those are the only people who count as held up.
  claim every culprit: Seat {
    every victim: Seat {
      @has_charged(culprit, victim)
        == ((old self).has_charged(culprit, victim)
          or is_holding_up(aisle, line, 0, culprit, victim))
    }
  }

  var head: Seat = 0, cause: Cause? = none
  for cell in reverse 0..cell_count {
    invariant head_of_queue(aisle, line, cell) == cause.map(known => (head, known))
    invariant every seat: Seat {
      every kind: Cause {
        @by_seat[seat].ticks_for(kind)
          == (old @by_seat)[seat].ticks_for(kind) + ticks_owed(aisle, line, cell, seat, kind)
      }
    }

    invariant every culprit: Seat {
      every victim: Seat {
        @has_charged(culprit, victim)
          == ((old self).has_charged(culprit, victim)
            or is_holding_up(aisle, line, cell, culprit, victim))
      }
    }

    (who, spot) = aisle.occupant(cell) else continue
    seat = line[who].seat
    if spot.task == :standing {
      guest = aisle.cells[cell_beside(seat)] else panic("someone is standing for nobody")
      prove blame_for(aisle, line, cell) == (line[guest].seat, :shuffling)
      @charge(line[guest].seat, seat, :shuffling)
    } else if spot.ticks_left == 0 and cause is some(known) {
      prove blame_for(aisle, line, cell) == (head, known)
      @charge(head, seat, known)
    }

    if spot.ticks_left > 0 { (head, cause) = (seat, cause_of(spot.task)) }
  }
}

fn Ledger.charge(edit self, culprit: Seat, victim: Seat, cause: Cause) {
  claim every seat: Seat {
    every kind: Cause {
      @by_seat[seat].ticks_for(kind)
        == (old @by_seat)[seat].ticks_for(kind)
          + (if seat == culprit and kind == cause { 1 } else { 0 })
    }
  }

  claim every one: Seat {
    every other: Seat {
      @has_charged(one, other)
        == ((old self).has_charged(one, other) or (one == culprit and other == victim))
    }
  }

  @by_seat[culprit].ticks[Int(cause)] += 1

  pair = culprit * seat_count + victim
  if not @has_held_up[pair] {
    @has_held_up[pair] = true
    @by_seat[culprit].people += 1
  }
}
