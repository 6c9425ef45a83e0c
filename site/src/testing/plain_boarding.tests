// A slow model of boarding, written from "How it works". The proofs say what may happen in a tick.
// This says just what does, including which bin is chosen and how long each task takes. It has its
// own numbers and no index of cells or seats, and mustn't come to share code with the real one.
import ../rules/aisle { Place, Spot, Task }
import ../rules/load { Passenger }

pub data Cabin {
  line: List<Passenger>,
  places: List<Place>,
  // The spaces that are taken in each bin, and the bags that have been lifted into it.
  spaces_taken: List<Int> = List.filled(20, 0),
  bags_lifted: List<Int> = List.filled(20, 0),
  // Who is holding a bag, and the bin that it's bound for, once there is one.
  in_hand: Map<Int, Int?> = Map(),
  with_no_bin: Int = 0,
}

pub fn Cabin.new(line: [Passenger]) -> Cabin {
  Cabin { line, places: List.filled(line.size, Place.at_gate) }
}

fn at(cell: Int, task: Task, ticks_left: Int) -> Place {
  :in_aisle(Spot { cell, task, ticks_left })
}

fn Cabin.is_free(self, cell: Int) -> Bool {
  not @places.any(place => place is :in_aisle(spot) and spot.cell == cell)
}

pub fn Cabin.tick(edit self) {
  var turns = List<(Int, Spot)>()
  for who, place in @places {
    if place is :in_aisle(spot) { turns.push((who, spot)) }
  }

  for (who, spot) in turns.sorted_by(((_, spot)) => -spot.cell) {
    next = @after_turn(who, spot)
    @places[who] = next
  }

  if @places.find(:at_gate) is some(next) and @is_free(0) {
    scan = if @line[next].tagging is some(seconds) { 6 + 2 * seconds } else { 6 }
    @places[next] = at(0, if @line[next].bag is none { :walking } else { :carrying }, scan)
    if @line[next].bag is not none { @in_hand[next] = none }
  }
}

fn Cabin.after_turn(edit self, who: Int, spot: Spot) -> Place {
  passenger = @line[who]
  (row, own_row) = (spot.cell - 12, passenger.seat / 6)
  lifting = at(spot.cell, :stowing, passenger.bag?.ticks_to_lift else 0)
  waiting = at(spot.cell, spot.task, 0)

  if spot.ticks_left > 1 { return at(spot.cell, spot.task, spot.ticks_left - 1) }
  if spot.task is :sitting | :shuffling | :standing { return :seated(passenger.seat) }
  if spot.task == :hunting { return lifting }
  if spot.task == :stowing and @in_hand.swap_remove(who) is some(some(bin)) {
    @bags_lifted[bin] += 1
  }

  if spot.task == :carrying and row == own_row {
    opened = @stow_in_first_of(who, bins_in_order(row, passenger.seat)) else 20
    if opened == 20 { @with_no_bin += 1 }
    return if opened == 0 { lifting } else { at(spot.cell, :hunting, 4 * min(opened, 6)) }
  }

  is_just_short = row >= 0 and row + 1 == own_row / 3 * 3
  if spot.task == :carrying and is_just_short and @spaces_taken[own_row / 3 * 2..][..2] == [6, 6] {
    if @stow_in_first_of(who, bins_in_order(row, passenger.seat)[..2]) is not none {
      return lifting
    }
  }

  if row == own_row { return @go_in(passenger.seat, spot.cell) else waiting }
  if not @is_free(spot.cell + 1) { return waiting }
  at(spot.cell + 1, if spot.task == :carrying { :carrying } else { :walking }, passenger.pace)
}

// The nearest come first, then those toward the door, and then those on the seat's own side.
fn bins_in_order(row: Int, seat: Int) -> List<Int> {
  List.filled_by(20, bin => bin).sorted_by(bin => {
    ((bin / 2 - row / 3).abs(), bin / 2, bin % 2 != seat % 6 / 3)
  })
}

// Returns how many full bins came before it, or none if they're all full.
fn Cabin.stow_in_first_of(edit self, who: Int, bins: [Int]) -> Int? {
  opened = try bins.find_where(bin => @spaces_taken[bin] < 6)
  @spaces_taken[bins[opened]] += 1
  @in_hand[who] = bins[opened]
  opened
}

// It's none if the neighbors have no room to stand. Whoever is nearest the aisle goes furthest aft.
fn Cabin.go_in(edit self, seat: Int, cell: Int) -> Place? {
  toward_aisle: List<List<Int>> = [[1, 2], [1], [], [], [-1], [-1, -2]]
  steps = toward_aisle[seat % 6]
  neighbors = steps.filter_map(step => @places.find(:seated(seat + step)))
  for i in 0..neighbors.size {
    if not @is_free(cell + 1 + i) { return none }
  }

  ticks = 4 + 2 * steps.size + 16 * neighbors.size
  for i, neighbor in neighbors { @places[neighbor] = at(cell + 1 + i, :standing, ticks) }
  at(cell, if neighbors.is_empty() { :sitting } else { :shuffling }, ticks)
}
