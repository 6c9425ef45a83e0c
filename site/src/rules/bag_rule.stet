// Which bags a plan takes off people at the gate.
import json { Json }
import ./bins { bags_per_bin, bin_count }
import ./painting { Group, group_count }

pub const max_bag_limit: Int = bin_count * bags_per_bin

// How many bags may board.
pub type BagLimit = Int where 0 <= it <= max_bag_limit

// It's none unless the text is just the digits of a number from 0 to 120.
pub fn parse_limit(digits: Str) -> BagLimit? { BagLimit.of(try digits.parse_digits(10)) }

pub data BagRule {
  limit: BagLimit? = none,
  // Says for each group, from group 1 on, whether it checks its bags.
  marks: [Bool; group_count] = [false; group_count],
}

pub BagRule is Json

pub fn BagRule.is_marked(self, group: Group) -> Bool { @marks[group - 1] }

pub fn BagRule.with_mark(self, group: Group, is_marked: Bool) -> BagRule {
  claim result.limit == @limit
  claim every other: Group {
    result.is_marked(other) == if other == group { is_marked } else { @is_marked(other) }
  }

  var rule = self
  rule.marks[group - 1] = is_marked
  rule
}
