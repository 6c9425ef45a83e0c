// How a plan boards.
import ./bag_rule { BagRule }
import ./painting { Painting }

// Two plans that have the same strategy board every flight in the same way. No field has a default,
// so that none can be forgotten.
pub data Strategy {
  painting: Painting,
  bag_rule: BagRule,
  // Says whether each group lines up from the back row to the front.
  is_by_row: Bool,
}

// This is how a new plan starts. It checks no bags, and doesn't line up by row.
pub fn Strategy.only(painting: Painting) -> Strategy {
  Strategy { painting, bag_rule: BagRule {}, is_by_row: false }
}
