// A recording of one flight's boarding, which can be looked at from any moment.
import ./aisle { Spot, cell_count }
import ./bins { Bags, Bins }
import ./boarding { Boarding }
import ./cabin { Seat }
import ./gate { Called }
import ./load
import ./painting { Group }
import ./study { Study }

// Whoever has been admitted and isn't in the aisle is in their seat.
data Frame { admitted: Size, in_aisle: List<(Size, Spot)>, bags: List<Bags> }

pub type Replay { line: List<Called>, is_in_family: List<Bool>, frames: List<Frame> }

// Boards one of a study's flights again, just as the study did.
pub fn Replay.new(study: Study, flight: Int) -> Replay {
  record(gate.line_up(load.passengers(study.trial.crowd, flight), study.painting))
}

fn record(line: [Called]) -> Replay {
  proved require load.has_no_seat_twice(line.map(it => it.passenger))

  var frames: List<Frame> = [Frame { admitted: 0, in_aisle: [], bags: Bins().bags }]
  passengers = line.map(it => it.passenger)
  _ = boarding.board(passengers, now => frames.push(frame_of(now)))

  is_in_family = passengers.map(one => passengers.count(other => other.party == one.party) > 1)
  Replay { line, is_in_family, frames }
}

fn frame_of(now: Boarding) -> Frame {
  var in_aisle = List<(Size, Spot)>()
  for cell in 0..cell_count {
    if now.aisle.occupant(cell) is some(occupant) { in_aisle.push(occupant) }
  }

  Frame { admitted: now.admitted, in_aisle, bags: now.bins.bags }
}

pub fn Replay.last_tick(self) -> Int { @frames.size - 1 }

// `spot` is none for someone who is seated.
pub data Person { key seat: Seat, group: Group, is_in_family: Bool, spot: Spot? }

pub data Scene {
  // Everyone who has come through the gate.
  people: List<Person>,
  bags: List<Bags>,
  seated: Int,
  expected: Int,
  // The group of whoever is next at the gate.
  calling: Group?,
}

// After its last tick, a replay stays as it ended.
pub fn Replay.scene_at(self, tick: Size) -> Scene {
  frame = @frames[min(tick, @last_tick())]
  var people = List.filled_by(frame.admitted, who => Person {
    seat: @line[who].passenger.seat,
    group: @line[who].group,
    is_in_family: @is_in_family[who],
    spot: none,
  })

  for (who, spot) in frame.in_aisle { people[who].spot = spot }

  Scene {
    people,
    bags: frame.bags,
    seated: frame.admitted - frame.in_aisle.size,
    expected: @line.size,
    calling: @line.get(frame.admitted)?.group,
  }
}
