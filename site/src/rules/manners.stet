// What people may do to each other as they board. None of this runs. The claims in boarding.stet
// are written in it, so it shares no helper with the code that boards them, apart from cell_beside.
import ./aisle { Aisle, Place, Spot, cell_beside }
import ./cabin { Seat }
import ./load { Passenger }

// Says whether `near` lies between `far` and the aisle. Three seats make half a row, and the aisle
// comes after each even half.
pub spec fn is_in_the_way(near: Seat, far: Seat) -> Bool {
  near / 3 == far / 3 and if far / 3 % 2 == 0 { near > far } else { near < far }
}

// Someone who has stood up is on their way in too, behind whoever they're letting in.
pub spec fn is_entering(spot: Spot) -> Bool { spot.task is :sitting | :shuffling | :standing }

pub spec fn nobody_passes_a_sitter(aisle: Aisle, line: [Passenger]) -> Bool {
  every who, place in aisle.places {
    every other in aisle.places {
      if place is :in_aisle(spot) and is_entering(spot) and other is :seated(seat) {
        not is_in_the_way(seat, line[who].seat)
      }
    }
  }
}

// Whoever is standing is in the way of someone who is going in at their row.
pub spec fn nobody_stands_for_nothing(aisle: Aisle, line: [Passenger]) -> Bool {
  every who, place in aisle.places {
    if place is :in_aisle(spot) and spot.task == :standing {
      aisle.cells[cell_beside(line[who].seat)] is some(guest)
        and aisle.places[guest] is :in_aisle(theirs)
        and theirs.task == :shuffling
        and is_in_the_way(line[who].seat, line[guest].seat)
    }
  }
}

// Whoever is waiting, from the cell `first` aft, has someone in the next cell. A window passenger
// at their own row may instead have someone in the cell after that, and an aisle passenger there
// never waits. So a queue has no gap in it, apart from the room for a shuffle.
pub spec fn nobody_waits_for_nothing(aisle: Aisle, line: [Passenger], first: Int) -> Bool {
  every who, place in aisle.places {
    if place is :in_aisle(spot) and spot.cell >= first and spot.ticks_left == 0 {
      seat = line[who].seat
      if spot.cell < cell_beside(seat) {
        aisle.cells[spot.cell + 1] is not none
      } else if seat % 6 is 0 | 5 {
        aisle.cells[spot.cell + 1] is not none or aisle.cells[spot.cell + 2] is not none
      } else {
        seat % 6 is 1 | 4 and aisle.cells[spot.cell + 1] is not none
      }
    }
  }
}

// What can become of a passenger in one tick. They come in at the first cell, finish whatever they
// begin, and walk aft a cell at a time at their own pace. They reach a seat only by going in to it.
pub spec fn is_one_tick_on(before: Place, after: Place, passenger: Passenger) -> Bool {
  match before {
    :at_gate => after is :at_gate or (after is :in_aisle(to) and to.cell == 0)
    :seated(_) => after == before or (after is :in_aisle(to) and to.task == :standing)
    :in_aisle(from) if from.ticks_left > 1 => after is :in_aisle(to)
      and to.cell == from.cell
      and to.task == from.task
      and to.ticks_left == from.ticks_left - 1
    :in_aisle(from) if is_entering(from) => after is :seated(_)
    :in_aisle(from) => after is :in_aisle(to)
      and to.task != :standing
      and (to.cell == from.cell or (to.cell == from.cell + 1 and to.ticks_left == passenger.pace))
  }
}

// Says whether someone has yet to move in this tick, once the cells from `done` on have had their
// turns.
pub spec fn is_yet_to_move(place: Place, done: Int) -> Bool {
  place is :at_gate or (place is :in_aisle(spot) and spot.cell < done)
}

// People take turns within a tick, so someone who stood up sits down a moment before their guest
// does. This says how the rules above bend meanwhile, once the cells from `done` on have had their
// turns: all those in one shuffle will finish in the same tick.
pub spec fn is_in_step(aisle: Aisle, line: [Passenger], done: Int) -> Bool {
  every who, place in aisle.places {
    if place is :in_aisle(spot) and is_entering(spot) {
      spot.ticks_left >= 1 and every neighbor, other in aisle.places {
        if is_in_the_way(line[neighbor].seat, line[who].seat) {
          match other {
            :at_gate => true
            :seated(_) => ticks_due(spot, done) == 0
            :in_aisle(theirs) =>
              theirs.task != :standing or ticks_due(theirs, done) == ticks_due(spot, done)
          }
        }
      }
    }
  }
}

// The ticks that someone will have left when this tick ends.
spec fn ticks_due(spot: Spot, done: Int) -> Int {
  if spot.cell < done { spot.ticks_left - 1 } else { spot.ticks_left }
}
