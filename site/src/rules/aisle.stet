// Where everyone is. The way from the gate to the tail is a line of cells, each of which has room
// for one person.
import ./cabin { Seat, row_count, row_of }

// The jet bridge and the doorway come first, and then there's a cell beside each row. Two more in
// the rear galley give the last rows somewhere to stand up into.
pub const bridge_cells = 12
pub const cell_count: Int = bridge_cells + row_count + 2

pub type Cell = Int where 0 <= it < cell_count

pub fn cell_beside(seat: Seat) -> Cell {
  // The boarding and the claims about it both rely on this, so it has a claim of its own.
  claim 6 * (result - bridge_cells) <= seat < 6 * (result - bridge_cells + 1)

  bridge_cells + row_of(seat)
}

pub type Task =
  | carrying  // Walking with a bag.
  | hunting   // Opening one full bin after another.
  | stowing   // Lifting a bag into a bin.
  | walking
  | sitting    // Going in to a seat that nobody is in the way of.
  | shuffling  // Going in to a seat, while others get out of the way.
  | standing   // Out of a seat, to let someone in.

pub type Wait = Int where 0 <= it <= 100

// Someone who has no ticks left has finished their task, and is waiting for room to go on.
pub data Spot { cell: Cell, task: Task, ticks_left: Wait }

pub type Place = at_gate | in_aisle(Spot) | seated(Seat)

// People are known by their positions in the line at the gate.
pub type Aisle { pub readonly places: List<Place>, pub readonly cells: List<Size?> }
  // No two people occupy one cell.
  claim every one, here in @places {
    every other, there in @places {
      if here is :in_aisle(a) and there is :in_aisle(b) { one == other or a.cell != b.cell }
    }
  }

  // The cells say just who is in them.
  claim @cells.size == cell_count
  claim every who, place in @places {
    if place is :in_aisle(spot) { @cells[spot.cell] == who }
  }
  claim every cell, occupant in @cells {
    if occupant is some(who) {
      @places.get(who) is some(:in_aisle(spot)) and spot.cell == cell
    }
  }

pub fn Aisle.new(people: Size) -> Aisle {
  Aisle { places: List.filled(people, Place.at_gate), cells: List.filled(cell_count, none) }
}

pub fn Aisle.is_free(self, cell: Cell) -> Bool { @cells[cell] is none }

// Returns who is in a cell, and what they're doing.
pub fn Aisle.occupant(self, cell: Cell) -> (Size, Spot)? {
  who = try @cells[cell]
  :in_aisle(spot) = @places[who] else panic("a cell names someone who isn't in the aisle")
  (who, spot)
}

// This is the only way that anyone moves.
pub fn Aisle.put(edit self, who: Size, place: Place) {
  proved require who < @places.size
  proved require if place is :in_aisle(spot) { @is_free(spot.cell) or @cells[spot.cell] == who }
  claim @places == (old @places).with_item_at(who, place)

  if @places[who] is :in_aisle(from) { @cells[from.cell] = none }
  if place is :in_aisle(to) { @cells[to.cell] = who }
  @places[who] = place
}
