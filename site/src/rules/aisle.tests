fn walking_in(cell: Cell) -> Place { :in_aisle(Spot { cell, task: :walking, ticks_left: 2 }) }

test "a person frees the cell that they leave" {
  var aisle = Aisle(2)
  aisle.put(1, walking_in(4))
  expect aisle.occupant(4) is some((1, _))

  aisle.put(1, walking_in(5))
  expect aisle.is_free(4) and not aisle.is_free(5)

  aisle.put(1, :seated(9))
  expect aisle.is_free(5) and aisle.places == [:at_gate, :seated(9)]
}
