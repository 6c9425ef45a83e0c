// Ranks and shades the seats by what their occupants cost everyone else.
import ./cabin { Seat, seat_count }
import ./holdups { Cost }
import ./load { ticks_per_second }

pub table Measure | title: Str       | explanation: Str {
  people          | "People held up" | "How many people each seat's occupant holds up, on an average flight."
  blocking        | "Aisle blocking" | "Seconds that others lose while each seat's occupant stows a bag or sits, on an average flight."
  shuffles        | "Seat shuffles"  | "Seconds that others lose while each seat's occupant is let in, on an average flight."
}

// In people or in ticks, over all the flights.
fn Measure.total(self, cost: Cost) -> Int {
  match self {
    :people => cost.people
    :blocking => cost.ticks_for(:stowing) + cost.ticks_for(:hunting) + cost.ticks_for(:sitting)
    :shuffles => cost.ticks_for(:shuffling)
  }
}

// In people or in seconds.
pub fn Measure.per_flight(self, cost: Cost, flights: Int) -> F64 {
  unit = if self == :people { 1 } else { ticks_per_second }
  F64(@total(cost)) / F64(flights * unit)
}

// A stronger shade stands out more. It's darker in the light theme, and brighter in the dark one.
pub const strongest = 6
pub type Shade = Int where 0 <= it <= strongest

pub fn Measure.shades(self, costs: [Cost]) -> List<Shade> {
  totals = costs.map(cost => @total(cost))
  worst = totals.max() else 0
  totals.map(total => shade(total, worst))
}

// Only a seat that cost nothing is left unshaded, and the worst seat always has the strongest
// shade.
fn shade(total: Int, worst: Int) -> Shade {
  require 0 <= total <= worst
  claim (result == 0) == (total == 0)
  claim if total == worst and total > 0 { result == strongest }

  if total == 0 { 0 } else { (strongest * total).ceil_div(worst) }
}

// A seat that cost more never has a weaker shade.
pub proof fn shades_keep_order(less: Int, more: Int, worst: Int) {
  require 0 <= less <= more <= worst
  claim shade(less, worst) <= shade(more, worst)
}

// Up to three of the seats that cost something, worst first.
pub fn Measure.worst_seats(self, costs: [Cost]) -> List<Seat> {
  require costs.size == seat_count
  claim result.size <= 3 and every seat in result { @total(costs[seat]) > 0 }
  claim every later in 0..result.size {
    every earlier in 0..later {
      result[earlier] != result[later]
        and @total(costs[result[earlier]]) >= @total(costs[result[later]])
    }
  }

  // A seat is left out only if it cost nothing, or three others cost at least as much.
  claim every seat: Seat {
    result.has(seat)
      or @total(costs[seat]) <= if result.size == 3 { @total(costs[result[2]]) } else { 0 }
  }

  var seats = List<Seat>()
  for seat in 0..seat_count {
    invariant every later in 0..seats.size {
      seats[later] < seat and every earlier in 0..later { seats[earlier] < seats[later] }
    }

    invariant every other in 0..seat { seats.has(other) == (@total(costs[other]) > 0) }

    if @total(costs[seat]) > 0 { seats.push(seat) }
  }

  seats.sort_by(seat => -@total(costs[seat]))
  seats.truncate(3)
  seats
}
