// Watches a boarding, and works out who held up whom.
import ./aisle { Aisle, Task, cell_count }
import ./cabin { Seat, seat_count }
import ./load { Passenger }

pub table Cause | title: Str {
  stowing       | "Lifting bags"
  hunting       | "Hunting for bin space"
  sitting       | "Sitting down"
  shuffling     | "Seat shuffles"
}

// Walking slowly isn't counted as holding anyone up, and standing up is the fault of whoever is
// being let in.
table cause_of(task: Task) -> Cause? {
  :stowing                           => :stowing
  :hunting                           => :hunting
  :sitting                           => :sitting
  :shuffling                         => :shuffling
  :carrying or :walking or :standing => none
}

// What the occupant of one seat cost the others.
pub data Cost {
  // Each person counts once, however long or often they waited.
  people: Int = 0,
  // The ticks that those people lost between them, in the order of Cause.all.
  ticks: List<Int> = List.filled(Cause.all.size, 0),
}

pub fn Cost.ticks_for(self, cause: Cause) -> Int { @ticks[Int(cause)] }

pub fn Cost.add(edit self, other: Cost) {
  @people += other.people
  for i, ticks in other.ticks { @ticks[i] += ticks }
}

pub type Ledger {
  pub readonly by_seat: List<Cost> = List.filled(seat_count, Cost {}),
  // Says for each pair of seats whether the first one's occupant has held up the second's.
  has_held_up: List<Bool> = List.filled(seat_count * seat_count, false),
}

pub fn Ledger.new() -> Ledger { Ledger {} }

// Charges one tick for each person who is kept waiting or standing. A whole queue is charged to
// the person who has stopped at its head.
pub fn Ledger.note(edit self, aisle: Aisle, line: [Passenger]) {
  var head: Seat = 0, cause: Cause? = none
  for cell in reverse 0..cell_count {
    (who, spot) = aisle.occupant(cell) else continue
    if spot.ticks_left == 0 {
      if cause is some(known) { @charge(head, line[who].seat, known) }
      continue
    }

    head = line[who].seat
    cause = cause_of(spot.task)
    if spot.task != :shuffling { continue }
    for beyond in cell + 1..=cell + 2 {
      (neighbor, there) = aisle.occupant(beyond) else continue
      if there.task == :standing { @charge(head, line[neighbor].seat, :shuffling) }
    }
  }
}

fn Ledger.charge(edit self, culprit: Seat, victim: Seat, cause: Cause) {
  @by_seat[culprit].ticks[Int(cause)] += 1

  pair = culprit * seat_count + victim
  if not @has_held_up[pair] {
    @has_held_up[pair] = true
    @by_seat[culprit].people += 1
  }
}
