// A recording of one flight's boarding, which can be looked at from any moment.
import ./aisle { Spot, cell_count }
import ./bag_check { check_bags, unchecked_bags }
import ./bins { Bin, BinFill, bin_count }
import ./boarding { Boarding }
import ./cabin { Seat }
import ./gate { Called }
import ./load
import ./painting { Group }
import ./study { Study }

// Whoever has been admitted and isn't in the aisle is in their seat.
type Frame { admitted: Size, in_aisle: List<(Size, Spot)> }
  claim every (who, _) in @in_aisle { who < @admitted }
  claim every later in 0..@in_aisle.size {
    every earlier in 0..later { @in_aisle[earlier].1.cell < @in_aisle[later].1.cell }
  }

pub type Replay {
  line: List<Called>,
  is_in_family: List<Bool>,
  // The bin that each person's bag ends in. It's none if they have no bag, or every bin was full.
  bin_for: List<Bin?>,
  frames: List<Frame>,
}
  claim every frame in @frames { frame.admitted <= @line.size }

  // It ends with everyone seated.
  claim @frames.last() is some(last) and last.admitted == @line.size and last.in_aisle.is_empty()

  // It marks as a family just those who share a party.
  claim @is_in_family.size == @line.size
  claim every who, called in @line {
    @is_in_family[who]
      == (@line.count(other => other.passenger.party == called.passenger.party) > 1)
  }

  // Only those who brought a bag aboard hold one, or have a bin. The first 120 bags have one.
  claim every frame in @frames { holds_only_own_bags(frame, @line) }
  claim @bin_for.size == @line.size
  claim @bin_for.count(it => it is not none) == min(unchecked_bags(@line), 120)
  claim every who, bin in @bin_for { bin is none or @line[who].passenger.bag is not none }

spec fn holds_only_own_bags(frame: Frame, line: [Called]) -> Bool {
  every (who, spot) in frame.in_aisle {
    if is_holding_bag(spot) { line[who].passenger.bag is not none }
  }
}

// Boards one of a study's flights again, just as the study did.
pub fn Replay.new(study: Study, flight: Int) -> Replay {
  // It shows the line that the study boarded for that flight, and it boards that line and no other.
  spec booked = load.passengers(study.trial.crowd, flight)
  spec called = gate.line_up(booked, study.strategy.painting, study.strategy.is_by_row)
  spec passed = check_bags(called, study.strategy.bag_rule, study.trial.tagging)
  claim result.line == passed
  claim boarding.board.calls.size == 1
  claim before boarding.board(boarded, _) { boarded == passed.map(it => it.passenger) }

  passengers = load.passengers(study.trial.crowd, flight)
  line = gate.line_up(passengers, study.strategy.painting, study.strategy.is_by_row)
  record(check_bags(line, study.strategy.bag_rule, study.trial.tagging))
}

fn record(line: [Called]) -> Replay {
  proved require load.has_no_seat_twice(line.map(it => it.passenger))

  var frames: List<Frame> = [Frame { admitted: 0, in_aisle: [] }]
  passengers = line.map(it => it.passenger)
  ended = boarding.board(passengers, now => {
    invariant not frames.is_empty() and every frame in frames { frame.admitted <= line.size }

    frames.push(frame_of(now))
  })

  is_in_family = passengers.map(one => passengers.count(other => other.party == one.party) > 1)
  Replay { line, is_in_family, bin_for: ended.bin_for, frames }
}

fn frame_of(now: Boarding) -> Frame {
  // A frame has everyone who is in the aisle, just as they are, and nobody else.
  claim result.admitted == now.admitted
  claim every (who, spot) in result.in_aisle { now.aisle.places.get(who) == :in_aisle(spot) }
  claim every who, place in now.aisle.places {
    if place is :in_aisle(spot) { result.in_aisle.has((who, spot)) }
  }

  claim if now.aisle.cells.all(occupant => occupant is none) { result.in_aisle.is_empty() }

  var in_aisle = List<(Size, Spot)>()
  for cell in 0..cell_count {
    invariant every who, place in now.aisle.places {
      if place is :in_aisle(spot) and spot.cell < cell { in_aisle.has((who, spot)) }
    }

    if now.aisle.occupant(cell) is some(occupant) { in_aisle.push(occupant) }
  }

  Frame { admitted: now.admitted, in_aisle }
}

pub fn Replay.last_tick(self) -> Int { @frames.size - 1 }

pub data Person {
  key seat: Seat,
  group: Group,
  is_in_family: Bool,
  // It's none for someone who is seated.
  spot: Spot?,
  has_bag_in_hand: Bool,
}

pub data Scene {
  // Everyone who has come through the gate.
  people: List<Person>,
  // How many bags have been lifted into each bin.
  bags_lifted: List<BinFill>,
  // A bag counts as checked from when its owner's scan begins.
  bags_checked: Int,
  seated: Int,
  expected: Int,
  // The group of whoever is next at the gate.
  calling: Group?,
}

// After its last tick, a replay stays as it ended.
pub fn Replay.scene_at(self, tick: Size) -> Scene {
  // People appear in the order of the line, each with their own seat and the group they're called
  // in.
  claim result.people.size <= @line.size and result.expected == @line.size
  claim every who, person in result.people {
    person.seat == @line[who].passenger.seat
      and person.group == @line[who].group
      and person.is_in_family == @is_in_family[who]
  }

  // It counts the checked bags of just those people.
  claim result.bags_checked
    == @line[..result.people.size].count(it => it.passenger.tagging is not none)

  // No bag is in two places. Each that has boarded is in a hand or a bin, unless it's one of those
  // that the bins' 120 spaces won't hold, which have no bin.
  spec boarded = unchecked_bags(@line[..result.people.size])
  spec in_sight = result.people.count(it => it.has_bag_in_hand) + result.bags_lifted.sum()
  claim 0 <= boarded - in_sight <= max(unchecked_bags(@line) - 120, 0)

  // No two of them are in one cell.
  claim every one, here in result.people {
    every other, there in result.people {
      if here.spot is some(a) and there.spot is some(b) { one == other or a.cell != b.cell }
    }
  }

  // In the end, they're all there and all seated.
  claim if tick >= @last_tick() {
    result.seated == @line.size
      and result.people.size == @line.size
      and result.people.all(it => it.spot is none)
  }

  frame = @frames[min(tick, @last_tick())]
  var people = List.filled_by(frame.admitted, who => Person {
    seat: @line[who].passenger.seat,
    group: @line[who].group,
    is_in_family: @is_in_family[who],
    spot: none,
    has_bag_in_hand: false,
  })

  for done, (who, spot) in frame.in_aisle {
    invariant every one, person in people {
      if person.spot is some(here) { frame.in_aisle[..done].has((one, here)) }
    }

    people[who].spot = spot
    people[who].has_bag_in_hand = is_holding_bag(spot)
  }

  Scene {
    people,
    bags_lifted: @bags_lifted_by(people),
    bags_checked: @line[..frame.admitted].count(it => it.passenger.tagging is not none),
    seated: frame.admitted - frame.in_aisle.size,
    expected: @line.size,
    calling: @line.get(frame.admitted)?.group,
  }
}

fn Replay.bags_lifted_by(self, people: [Person]) -> List<BinFill> {
  proved require people.size <= @line.size
  proved require every who, person in people {
    if person.has_bag_in_hand { @line[who].passenger.bag is not none }
  }

  var bags = List<BinFill>.filled(bin_count, 0)
  for who, person in people {
    // The bags so far that are out of sight are among those that get no bin.
    invariant 0
      <= unchecked_bags(@line[..who]) - people[..who].count(it => it.has_bag_in_hand) - bags.sum()
      <= unchecked_bags(@line[..who]) - @bin_for[..who].count(it => it is not none)

    if not person.has_bag_in_hand and @bin_for[who] is some(bin) { bags[bin] += 1 }
  }

  prove @bin_for[people.size..].count(it => it is not none) <= unchecked_bags(@line[people.size..])
  bags
}

// Someone with no ticks of their lift left has finished it, and is only waiting to move on.
fn is_holding_bag(spot: Spot) -> Bool {
  spot.task is :carrying | :hunting or (spot.task == :stowing and spot.ticks_left > 0)
}
