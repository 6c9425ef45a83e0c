// A slow model of the blame. It doesn't scan the aisle as the ledger does. It asks each person
// which cells they need, and follows who is in them to the head of the queue. It mustn't come to
// share code with the ledger.
import ../rules/aisle { Place, Spot }
import ../rules/boarding { board }
import ../rules/cabin { Seat, seat_count }
import ../rules/holdups { Cause, Cost }
import ../rules/load { Passenger }

data Walker { seat: Seat, spot: Spot }

fn walker_in(cell: Int, walkers: [Walker]) -> Walker? {
  walkers.first_where(it => it.spot.cell == cell)
}

fn cells_needed(walker: Walker, places: [Place]) -> Int {
  if walker.spot.cell < 12 + walker.seat / 6 { return 1 }
  toward_aisle: List<List<Int>> = [[1, 2], [1], [], [], [-1], [-1, -2]]
  toward_aisle[walker.seat % 6].count(step => places.has(:seated(walker.seat + step)))
}

// This panics if someone is waiting although there's room for them.
fn front_of_queue(walker: Walker, walkers: [Walker], places: [Place]) -> Walker {
  if walker.spot.task == :standing {
    return walker_in(12 + walker.seat / 6, walkers) else panic("someone stands for nobody")
  }

  if walker.spot.ticks_left > 0 { return walker }
  for ahead in 1..=cells_needed(walker, places) {
    blocker = walker_in(walker.spot.cell + ahead, walkers) else continue
    return front_of_queue(blocker, walkers, places)
  }

  panic("someone waits for nobody")
}

pub fn plain_costs(line: [Passenger]) -> List<Cost> {
  var costs = List.filled(seat_count, Cost {}), pairs = Set<(Seat, Seat)>()
  _ = board(line, now => {
    var walkers = List<Walker>()
    for who, place in now.aisle.places {
      if place is :in_aisle(spot) { walkers.push(Walker { seat: line[who].seat, spot }) }
    }

    for walker in walkers {
      head = front_of_queue(walker, walkers, now.aisle.places)
      cause = Cause.from_name(head.spot.task.name) else continue
      if head.seat == walker.seat { continue }
      costs[head.seat].ticks[Int(cause)] += 1
      pairs.add((head.seat, walker.seat))
    }
  })

  for (culprit, _) in pairs { costs[culprit].people += 1 }
  costs
}
