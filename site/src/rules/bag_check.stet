// Takes bags off the line at the gate, as a plan's bag rule says.
import ./bag_rule { BagRule }
import ./gate { Called }
import ./load { Passenger, TaggingSeconds }

pub fn check_bags(line: [Called], rule: BagRule, tagging: TaggingSeconds) -> List<Called> {
  proved require every called in line { called.passenger.tagging is none }

  // The line keeps its order, and nothing about anyone changes but that their bag may be checked.
  claim result.size == line.size
  claim every who, called in line {
    result[who] == called or is_checked(called, result[who], tagging)
  }

  // A party's bags are all checked if its group is marked, or if they'd take the number that have
  // boarded past the limit. Otherwise they all board.
  claim every end in 0..=line.size {
    every start in 0..end {
      if is_party(line, start, end) { follows_rule(line, result, start, end, rule, tagging) }
    }
  }

  // Each bag either boards or is checked.
  claim unchecked_bags(result) + checked_bags(result) == unchecked_bags(line)

  // No more bags board than the limit allows.
  claim if rule.limit is some(limit) { unchecked_bags(result) <= limit }

  // With no rule, nobody loses a bag.
  claim if rule == BagRule {} { result == line }

  var passed = List<Called>(), boarded = 0
  while passed.size < line.size {
    invariant passed.size <= line.size and boarded == unchecked_bags(passed)
    invariant boarded + checked_bags(passed) == unchecked_bags(line[..passed.size])
    invariant if rule.limit is some(limit) { boarded <= limit }
    invariant if 0 < passed.size < line.size {
      line[passed.size - 1].passenger.party != line[passed.size].passenger.party
    }

    invariant every end in 0..=passed.size {
      every start in 0..end {
        if is_party(line, start, end) { follows_rule(line, passed, start, end, rule, tagging) }
      }
    }

    spec earlier = passed
    party = first_party(line[passed.size..])
    bags = party.count(it => it.passenger.bag is not none)
    if rule.is_marked(party[0].group) or (rule.limit is some(limit) and boarded + bags > limit) {
      passed.append(party.map(called => without_bag(called, tagging)))
    } else {
      passed.extend(party)
      boarded += bags
    }

    // This party follows the rule, it's the only one that ends here, and those before it stand.
    prove passed[..earlier.size] == earlier
    prove follows_rule(line, passed, earlier.size, passed.size, rule, tagging)
    prove every end in earlier.size + 1..=passed.size {
      every start in 0..end {
        if is_party(line, start, end) { start == earlier.size and end == passed.size }
      }
    }

    prove every start in 0..=earlier.size { passed[..start] == earlier[..start] }
  }

  passed
}

// No stranger comes between two members of a family.
fn first_party(line: [Called]) -> [Called] {
  line[..line.find_where(it => it.passenger.party != line[0].passenger.party) else line.size]
}

fn without_bag(called: Called, tagging: TaggingSeconds) -> Called {
  if called.passenger.bag is none { return called }
  Called { ..called, passenger: Passenger { ..called.passenger, bag: none, tagging } }
}

pub spec fn unchecked_bags(line: [Called]) -> Int { line.count(it => it.passenger.bag is not none) }

spec fn checked_bags(line: [Called]) -> Int { line.count(it => it.passenger.tagging is not none) }

spec fn is_checked(before: Called, after: Called, tagging: TaggingSeconds) -> Bool {
  before.passenger.bag is not none
    and after.group == before.group
    and after.passenger == Passenger { ..before.passenger, bag: none, tagging }
}

// Says whether these places in the line hold all of one party, and nobody else.
spec fn is_party(line: [Called], start: Int, end: Int) -> Bool {
  every who, called in line {
    (called.passenger.party == line[start].passenger.party) == (start <= who < end)
  }
}

spec fn follows_rule(
  before: [Called],
  after: [Called],
  start: Int,
  end: Int,
  rule: BagRule,
  tagging: TaggingSeconds,
) -> Bool {
  would_board = unchecked_bags(after[..start]) + unchecked_bags(before[start..end])
  must_check =
    rule.marks[before[start].group - 1] or (rule.limit is some(limit) and would_board > limit)
  every who in start..end {
    if must_check and before[who].passenger.bag is not none {
      is_checked(before[who], after[who], tagging)
    } else {
      after[who] == before[who]
    }
  }
}
