// Boards a line of passengers, half a second at a time. Nothing here is left to chance, so the same
// line always boards in the same way.
import ./aisle { Aisle, Cell, Place, Spot, Task, Wait, bridge_cells, cell_beside, cell_count }
import ./bins { Bin, Bins, bags_per_bin }
import ./cabin { Seat, depth, seat_count, seats_in_the_way }
import ./load { Passenger, bag_count, has_no_seat_twice, ticks_per_second }
import ./manners {
  is_in_step, is_in_the_way, is_one_tick_on, is_yet_to_move, nobody_passes_a_sitter,
  nobody_stands_for_nothing, nobody_waits_for_nothing,
}

// How many ticks things take, apart from walking and lifting, which vary from person to person.
const ticks_to_scan_a_pass = 6
const ticks_to_open_a_bin = 4
const ticks_to_sit = 4
const ticks_to_pass_a_seat = 2
const ticks_to_pass_a_person = 16

// After opening this many full bins, a passenger stops hunting and hands the bag to the crew. It
// still goes in the nearest bin that has room. It's a bag with no bin only if all of them are full.
const most_bins_opened = 6

pub type Boarding {
  pub readonly line: List<Passenger>,
  pub readonly aisle: Aisle,
  pub readonly bins: Bins = Bins(),
  // The bin that each person has chosen, if they have.
  pub readonly bin_for: List<Bin?>,
  // How many bags have found every bin full.
  pub readonly bags_with_no_bin: Int = 0,
  // How many people have come through the gate.
  pub readonly admitted: Size = 0,
  // Who has reached each seat.
  sitters: List<Size?> = List.filled(seat_count, none),
}
  claim @aisle.places.size == @line.size and @admitted <= @line.size
  claim every who, place in @aisle.places { (place is :at_gate) == (who >= @admitted) }
  claim every who, place in @aisle.places { is_on_course(place, @line[who].seat) }
  claim every who, place in @aisle.places {
    if place is :in_aisle(spot) and spot.task is :carrying | :hunting | :stowing {
      @line[who].bag is not none
    }
  }
  claim has_no_seat_twice(@line)
  claim @sitters.size == seat_count
  claim every seat, sitter in @sitters {
    if sitter is some(who) {
      who < @admitted and @line[who].seat == seat and has_reached_seat(@aisle.places[who])
    }
  }
  claim every who, place in @aisle.places {
    if has_reached_seat(place) { @sitters[@line[who].seat] == who }
  }
  claim nobody_stands_for_nothing(@aisle, @line)

  // Each bag that has come aboard has a space in a bin, has no bin or is still being carried. None
  // goes without a bin until every bin is full.
  claim @bins.spaces_taken.sum() + @bags_with_no_bin + @aisle.places.count(is_carrying)
    == bag_count(@line[..@admitted])
  claim @bags_with_no_bin >= 0
  claim if @bags_with_no_bin > 0 {
    every taken in @bins.spaces_taken { taken == bags_per_bin }
  }

  // Each space that's taken is for one person's bag.
  claim @bin_for.size == @line.size
    and @bin_for.count(it => it is not none) == @bins.spaces_taken.sum()
  claim every who, place in @aisle.places {
    if @bin_for[who] is not none {
      @line[who].bag is not none and place is not :at_gate and not is_carrying(place)
    }
  }

  // Nobody overtakes. Of two people who are on their way to their seats, the one who came through
  // the gate first is further aft.
  claim every earlier, ahead in @aisle.places {
    every later, behind in @aisle.places {
      if earlier < later and ahead is :in_aisle(a) and behind is :in_aisle(b) {
        a.task == :standing or b.task == :standing or a.cell > b.cell
      }
    }
  }

// Nobody walks past their row, goes in anywhere else, or sits in a seat that isn't theirs.
spec fn is_on_course(place: Place, ticket: Seat) -> Bool {
  match place {
    :at_gate => true
    :seated(seat) => seat == ticket
    :in_aisle(spot) => match spot.task {
      :carrying | :hunting | :stowing | :walking => spot.cell <= cell_beside(ticket)
      :sitting | :shuffling => spot.cell == cell_beside(ticket)
      :standing => cell_beside(ticket) < spot.cell <= cell_beside(ticket) + 2
    }
  }
}

spec fn is_carrying(place: Place) -> Bool { place is :in_aisle(spot) and spot.task == :carrying }

spec fn has_reached_seat(place: Place) -> Bool {
  place is :seated(_) or (place is :in_aisle(spot) and spot.task == :standing)
}

// Boarding can't jam, because this measure of what's left to do falls at every tick. Whoever is
// furthest aft has nobody to wait for, and no turn makes it rise.
spec fn Boarding.work_left(self) -> Int { @aisle.places.sum(work_for) }

// A stage outweighs the longest wait. The four that are spent on going in to a seat pay for the
// neighbors who have to stand up again.
spec fn work_for(place: Place) -> Int {
  claim result >= 0

  match place {
    :at_gate => 200 * (cell_count + 8)
    :seated(_) => 0
    :in_aisle(spot) => 1
      + spot.ticks_left
      + 200 * match spot.task {
        :carrying => cell_count - spot.cell + 7
        :hunting => cell_count - spot.cell + 6
        :stowing => cell_count - spot.cell + 5
        :walking => cell_count - spot.cell + 4
        :sitting | :shuffling | :standing => 0
      }
  }
}

spec fn Boarding.is_clear_from(self, first: Int) -> Bool {
  every cell in first..cell_count { @aisle.cells[cell] is none }
}

// A turn moves the one whose turn it is. It stands others up only to let them in at their row.
spec fn Boarding.has_moved_only(self, who: Size, spot: Spot, places: [Place]) -> Bool {
  is_one_tick_on(:in_aisle(spot), @aisle.places[who], @line[who])
    and every other, before in places {
      other == who
        or @aisle.places[other] == before
        or (before is :seated(_)
          and @aisle.places[other] is :in_aisle(to)
          and to.task == :standing
          and spot.cell == cell_beside(@line[other].seat)
          and spot.task != :shuffling)
    }
}

// Boards everyone, and shows `watch` each tick as it ends.
pub fn board(line: [Passenger], watch: fn(Boarding)) -> Boarding {
  proved require has_no_seat_twice(line)

  // Boarding always comes to an end, with every passenger in their assigned seat.
  claim terminates
  claim result.aisle.places.size == line.size
  claim every who, passenger in line { result.aisle.places[who] == :seated(passenger.seat) }

  // The first 120 bags get a bin, and the rest have none.
  claim result.bins.spaces_taken.sum() == min(bag_count(line), 120)
  claim result.bins.spaces_taken.sum() + result.bags_with_no_bin == bag_count(line)

  var boarding = Boarding { line, aisle: Aisle(line.size), bin_for: List.filled(line.size, none) }
  while not boarding.is_over() {
    invariant is_in_step(boarding.aisle, line, 0)
    decreases boarding.work_left()

    boarding.tick()
    watch(boarding)
  }

  boarding
}

fn Boarding.is_over(self) -> Bool {
  @admitted == @line.size and @aisle.cells.all(occupant => occupant is none)
}

// People move from the tail forward, so that each can step into a cell that has just been left.
fn Boarding.tick(edit self) {
  proved require not @is_over() and is_in_step(@aisle, @line, 0)
  claim never panics
  claim @work_left() < old @work_left() and @line == old @line
  claim is_in_step(@aisle, @line, 0)

  // Nobody goes in past a seated neighbor.
  claim nobody_passes_a_sitter(@aisle, @line)

  // Nobody waits unless someone is in their way.
  claim nobody_waits_for_nothing(@aisle, @line, 0)

  // Nobody skips a cell, walks back or cuts a task short.
  claim every who, before in old @aisle.places {
    is_one_tick_on(before, @aisle.places[who], @line[who])
  }

  // So no two people in the aisle ever change places, even if one of them has just stood up.
  claim every one, first in old @aisle.places {
    every other, second in old @aisle.places {
      if first is :in_aisle(a) and second is :in_aisle(b) and a.cell < b.cell {
        if @aisle.places[one] is :in_aisle(c) and @aisle.places[other] is :in_aisle(d) {
          c.cell < d.cell
        }
      }
    }
  }

  for cell in reverse 0..cell_count {
    invariant @work_left() < old @work_left()
      or (identical(self, old self) and @is_clear_from(cell))
    invariant is_in_step(@aisle, @line, cell) and nobody_waits_for_nothing(@aisle, @line, cell)
    invariant every who, before in old @aisle.places {
      if is_yet_to_move(before, cell) {
        @aisle.places[who] == before
      } else {
        is_one_tick_on(before, @aisle.places[who], @line[who])
          and not is_yet_to_move(@aisle.places[who], cell)
      }
    }

    if @aisle.occupant(cell) is some((who, spot)) { @take_turn(who, spot) }
  }

  if @admitted < @line.size and @aisle.is_free(0) { @admit_next() }
}

fn Boarding.admit_next(edit self) {
  proved require @admitted < @line.size and @aisle.is_free(0)

  passenger = @line[@admitted]
  task: Task = if passenger.bag is none { :walking } else { :carrying }
  ticks_to_tag = (passenger.tagging else 0) * ticks_per_second
  @aisle.put(@admitted, doing(task, 0, ticks_to_scan_a_pass + ticks_to_tag))
  @admitted += 1
}

fn Boarding.take_turn(edit self, who: Size, spot: Spot) {
  proved require @aisle.places.get(who) == :in_aisle(spot)
  proved require is_in_step(@aisle, @line, spot.cell + 1)
  proved require nobody_waits_for_nothing(@aisle, @line, spot.cell + 1)
  claim is_in_step(@aisle, @line, spot.cell) and nobody_waits_for_nothing(@aisle, @line, spot.cell)
  claim @has_moved_only(who, spot, old @aisle.places)
  claim @work_left() <= old @work_left()
  claim if (old self).is_clear_from(spot.cell + 1) { @work_left() < old @work_left() }

  if spot.ticks_left > 1 {
    @aisle.put(who, doing(spot.task, spot.cell, spot.ticks_left - 1))
    return
  }

  seat = @line[who].seat
  is_at_row = spot.cell == cell_beside(seat)
  match spot.task {
    :sitting | :shuffling | :standing => {
      @aisle.put(who, :seated(seat))
      @sitters[seat] = who
    }
    :hunting => @aisle.put(who, lifting(@line[who], spot.cell))
    :carrying if is_at_row => @start_hunting(who, spot)
    :carrying if @early_bin(spot.cell, seat) is some(bin) => {
      @bins.take_space(bin)
      @bin_for[who] = bin
      @aisle.put(who, lifting(@line[who], spot.cell))
    }
    :stowing | :walking if is_at_row => @go_in(who, spot)
    else => @walk_on(who, spot)
  }
}

fn Boarding.early_bin(self, cell: Cell, seat: Seat) -> Bin? {
  if cell < bridge_cells or cell >= cell_beside(seat) { return none }
  @bins.last_chance(cell - bridge_cells, seat)
}

fn Boarding.walk_on(edit self, who: Size, spot: Spot) {
  proved require @aisle.places.get(who) == :in_aisle(spot) and not is_going_in(spot.task)
  proved require spot.cell < cell_beside(@line[who].seat)

  if @aisle.is_free(spot.cell + 1) {
    task: Task = if spot.task == :carrying { :carrying } else { :walking }
    @aisle.put(who, doing(task, spot.cell + 1, @line[who].pace))
  } else {
    @aisle.put(who, doing(spot.task, spot.cell, 0))
  }
}

// The space is taken as the hunt begins, so that nobody else can be promised it.
fn Boarding.start_hunting(edit self, who: Size, spot: Spot) {
  proved require @aisle.places.get(who) == :in_aisle(spot) and spot.task == :carrying

  find = @bins.hunt(@line[who].seat)
  if find.bin is some(bin) { @bins.take_space(bin) } else { @bags_with_no_bin += 1 }
  @bin_for[who] = find.bin
  if find.full_bins == 0 {
    @aisle.put(who, lifting(@line[who], spot.cell))
  } else {
    opened = min(find.full_bins, most_bins_opened)
    @aisle.put(who, doing(:hunting, spot.cell, opened * ticks_to_open_a_bin))
  }
}

fn lifting(passenger: Passenger, cell: Cell) -> Place {
  proved require passenger.bag is not none

  bag = passenger.bag else panic("someone is stowing a bag that they don't have")
  doing(:stowing, cell, bag.ticks_to_lift)
}

// Those who are in the way stand in the cells just aft of the row, once there's room there.
fn Boarding.go_in(edit self, who: Size, spot: Spot) {
  proved require @aisle.places.get(who) == :in_aisle(spot) and spot.task is :stowing | :walking
  proved require spot.cell == cell_beside(@line[who].seat) and spot.ticks_left <= 1
  proved require is_in_step(@aisle, @line, spot.cell + 1)
  proved require nobody_waits_for_nothing(@aisle, @line, spot.cell + 1)
  claim is_in_step(@aisle, @line, spot.cell) and nobody_waits_for_nothing(@aisle, @line, spot.cell)
  claim @has_moved_only(who, spot, old @aisle.places)
  claim @work_left() <= old @work_left()
  claim if (old self).is_clear_from(spot.cell + 1) { @work_left() < old @work_left() }

  seat = @line[who].seat
  in_the_way = @neighbors_in_the_way(seat)
  if @aisle.cells[spot.cell + 1..spot.cell + 1 + in_the_way.size].any(it => it is not none) {
    @aisle.put(who, doing(spot.task, spot.cell, 0))
    return
  }

  ticks =
    ticks_to_sit + depth(seat) * ticks_to_pass_a_seat + in_the_way.size * ticks_to_pass_a_person
  @aisle.put(
    who,
    doing(if in_the_way.is_empty() { :sitting } else { :shuffling }, spot.cell, ticks),
  )
  for order, neighbor in in_the_way {
    invariant @work_left() < old @work_left() - 200 * (2 - order)

    @aisle.put(neighbor, doing(:standing, spot.cell + in_the_way.size - order, ticks))
  }
}

// Those who have already reached the seats between this one and the aisle.
fn Boarding.neighbors_in_the_way(self, seat: Seat) -> List<Size> {
  claim result.size <= depth(seat) and if result.size == 2 { result[0] != result[1] }
  claim every who in result { who < @line.size }
  claim every who, place in @aisle.places {
    result.has(who) == (has_reached_seat(place) and is_in_the_way(@line[who].seat, seat))
  }

  seats_in_the_way(seat).filter_map(other => @sitters[other])
}

fn is_going_in(task: Task) -> Bool { task is :sitting | :shuffling | :standing }

fn doing(task: Task, cell: Cell, ticks_left: Wait) -> Place {
  :in_aisle(Spot { cell, task, ticks_left })
}
