// Says who is to blame for a hold-up, one person at a time. None of this runs. The ledger in
// holdups.stet is proved to agree with it.
import ./aisle { Aisle, cell_beside, cell_count }
import ./cabin { Seat }
import ./holdups { Cause }
import ./load { Passenger }

// Who is to blame, and for what, if the person in this cell is losing time. Someone who is standing
// blames whoever is going in at their row. Someone who is waiting blames the head of their queue.
pub spec fn blame_for(aisle: Aisle, line: [Passenger], cell: Int) -> (Seat, Cause)? {
  who = try try aisle.cells.get(cell)
  :in_aisle(spot) = aisle.places[who] else return none
  if spot.task == :standing {
    guest = try aisle.cells[cell_beside((try line.get(who)).seat)]
    ((try line.get(guest)).seat, :shuffling)
  } else if spot.ticks_left == 0 {
    head_of_queue(aisle, line, cell + 1)
  } else {
    none
  }
}

// The first person from this cell aft who isn't waiting, unless they're only walking.
pub spec fn head_of_queue(aisle: Aisle, line: [Passenger], cell: Int) -> (Seat, Cause)? {
  decreases cell_count - cell

  if cell < 0 or cell >= cell_count { return none }
  if aisle.cells[cell] is some(who)
      and aisle.places[who] is :in_aisle(spot)
      and spot.ticks_left > 0 {
    ((try line.get(who)).seat, try Cause.from_name(spot.task.name))
  } else {
    head_of_queue(aisle, line, cell + 1)
  }
}

// How many people, from the cell `first` aft, blame this seat for this cause.
pub spec fn ticks_owed(aisle: Aisle, line: [Passenger], first: Int, seat: Seat, cause: Cause) -> Int {
  range_list(first, cell_count).count(cell => blame_for(aisle, line, cell) == (seat, cause))
}

// Says whether the occupant of `victim` is among them, for any cause.
pub spec fn is_holding_up(
  aisle: Aisle,
  line: [Passenger],
  first: Int,
  culprit: Seat,
  victim: Seat,
) -> Bool {
  any cell in first..cell_count {
    blame_for(aisle, line, cell) is some((seat, _))
      and seat == culprit
      and aisle.cells[cell] is some(who)
      and line.get(who)?.seat == victim
  }
}
