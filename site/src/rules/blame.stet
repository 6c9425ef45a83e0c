// Says who is to blame for a hold-up, one person at a time. None of this runs. The ledger in
// holdups.stet is proved to agree with it.
import ./aisle { Aisle, cell_beside, cell_count }
import ./cabin { Seat }
import ./holdups { Cause }
import ./load { Passenger, has_no_seat_twice }
import ./manners { nobody_stands_for_nothing }

// Who is to blame, and for what, if the person in this cell is losing time. Someone who is standing
// blames whoever is going in at their row. Someone who is waiting blames the head of their queue.
pub spec fn blame_for(aisle: Aisle, line: [Passenger], cell: Int) -> (Seat, Cause)? {
  who = try try aisle.cells.get(cell)
  :in_aisle(spot) = aisle.places[who] else return none
  if spot.task == :standing {
    guest = try aisle.cells[cell_beside((try line.get(who)).seat)]
    ((try line.get(guest)).seat, :shuffling)
  } else if spot.ticks_left == 0 {
    head_of_queue(aisle, line, cell + 1)
  } else {
    none
  }
}

// The first person from this cell aft who isn't waiting, unless they're only walking.
pub spec fn head_of_queue(aisle: Aisle, line: [Passenger], cell: Int) -> (Seat, Cause)? {
  claim if result is some((seat, _)) {
    any who, place in aisle.places {
      line.get(who)?.seat == seat
        and place is :in_aisle(spot)
        and spot.cell >= cell
        and spot.task is :hunting | :stowing | :sitting | :shuffling
    }
  }

  decreases cell_count - cell

  if cell < 0 or cell >= cell_count { return none }
  if aisle.cells[cell] is some(who)
      and aisle.places[who] is :in_aisle(spot)
      and spot.ticks_left > 0 {
    ((try line.get(who)).seat, try Cause.from_name(spot.task.name))
  } else {
    head_of_queue(aisle, line, cell + 1)
  }
}

// How many people, from the cell `first` aft, blame this seat for this cause.
pub spec fn ticks_owed(
  aisle: Aisle,
  line: [Passenger],
  first: Int,
  seat: Seat,
  cause: Cause,
) -> Int {
  range_list(first, cell_count).count(cell => blame_for(aisle, line, cell) == (seat, cause))
}

// Says whether the occupant of `victim` is among them, for any cause.
pub spec fn is_holding_up(
  aisle: Aisle,
  line: [Passenger],
  first: Int,
  culprit: Seat,
  victim: Seat,
) -> Bool {
  any cell in first..cell_count {
    blame_for(aisle, line, cell) is some((seat, _))
      and seat == culprit
      and aisle.cells[cell] is some(who)
      and line.get(who)?.seat == victim
  }
}

// A seat is never blamed for its own occupant's wait, or while that person is at the gate, seated
// or walking.
pub proof fn only_those_who_stop_are_blamed(
  aisle: Aisle,
  line: [Passenger],
  victim: Size,
  seat: Seat,
  cause: Cause,
) {
  require aisle.places.size == line.size and victim < line.size
  require has_no_seat_twice(line) and nobody_stands_for_nothing(aisle, line)
  require aisle.places[victim] is :in_aisle(spot)
    and blame_for(aisle, line, spot.cell) == (seat, cause)

  claim seat != line[victim].seat
  claim any who, place in aisle.places {
    line[who].seat == seat
      and place is :in_aisle(spot)
      and spot.task is :hunting | :stowing | :sitting | :shuffling
  }
}
