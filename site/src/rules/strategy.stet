// How a plan boards.
import ./bag_rule { BagLimit, BagRule }
import ./cabin { Seat }
import ./painting { Group, Painting }

// Two plans that have the same strategy board every flight in the same way. No field has a default,
// so that none can be forgotten.
pub data Strategy {
  painting: Painting,
  bag_rule: BagRule,
  // Says whether each group lines up from the back row to the front.
  is_by_row: Bool,
}

// This is how a new plan starts. It checks no bags, and doesn't line up by row.
pub fn Strategy.only(painting: Painting) -> Strategy {
  Strategy { painting, bag_rule: BagRule {}, is_by_row: false }
}

// One change to a strategy.
pub type Revision =
  | paint(seats: List<Seat>, group: Group)
  | bag_limit(BagLimit?)
  | mark(group: Group, is_marked: Bool)
  | by_row(Bool)

pub fn Strategy.revise(edit self, revision: Revision) {
  claim self == (old self).after(revision)

  match revision {
    :paint(seats, group) => @painting = @painting.painted(seats, group)
    :bag_limit(limit) => @bag_rule.limit = limit
    :mark(group, is_marked) => @bag_rule = @bag_rule.with_mark(group, is_marked)
    :by_row(is_by_row) => @is_by_row = is_by_row
  }
}

// A revision changes just the part that it names.
pub spec fn Strategy.after(self, revision: Revision) -> Strategy {
  match revision {
    :paint(seats, group) => Strategy { ..self, painting: @painting.painted(seats, group) }
    :bag_limit(limit) => Strategy { ..self, bag_rule: BagRule { ..@bag_rule, limit } }
    :mark(group, is_marked) => Strategy { ..self, bag_rule: @bag_rule.with_mark(group, is_marked) }
    :by_row(is_by_row) => Strategy { ..self, is_by_row }
  }
}
