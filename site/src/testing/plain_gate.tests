// Slow models of lining up by row and of checking bags, written from "How it works". They mustn't
// come to share code with rules/gate.stet or rules/bag_check.stet.
import ../rules/bag_rule { BagRule }
import ../rules/gate
import ../rules/load { Passenger, TaggingSeconds }
import ../rules/painting { Painting }
import ../rules/strategy { Strategy }
import ../rules/study { Trial }

// Takes a line whose groups are in the order that they reached the gate, and walks each group's
// posts from the back. There's one for each row, and one between each two rows.
pub fn plain_by_row(line: [Passenger], painting: Painting) -> List<Passenger> {
  var at_posts = List<Passenger>()
  parties = line.chunks_by(it => it.party)
  for group in 1..=6 {
    called = parties.filter(party => party.map(it => painting.group_of(it.seat)).min() == group)
    for row in reverse 0..30 {
      for party in called {
        if party.all(it => it.seat / 6 == row) { at_posts.extend(party) }
      }

      for party in called {
        here = party.filter(it => it.seat / 6 == row)
        ahead = party.filter(it => it.seat / 6 == row - 1)
        if not here.is_empty() and not ahead.is_empty() { at_posts.append(here + ahead) }
      }
    }
  }

  at_posts
}

// Asks of each person in turn whether their party may keep its bags, and finds that party's group
// from the painting.
pub fn plain_check(
  line: [Passenger],
  painting: Painting,
  rule: BagRule,
  tagging: TaggingSeconds,
) -> List<Passenger> {
  var passed = List<Passenger>()
  for person in line {
    party = line.filter(other => other.party == person.party)
    group = party.map(member => painting.group_of(member.seat)).sorted()[0]
    aboard = passed.count(other => other.party != person.party and other.bag is not none)
    theirs = party.count(member => member.bag is not none)
    may_keep = not rule.marks[group - 1] and aboard + theirs <= (rule.limit else 180)
    passed.push(
      if may_keep or person.bag is none {
        person
      } else {
        Passenger { ..person, bag: none, tagging }
      }
    )
  }

  passed
}

// The line that both models give one of a trial's flights. They start from the real gate's line,
// which has the groups in order, and each group in the order that it reached the gate.
pub fn plain_line(trial: Trial, flight: Int, strategy: Strategy) -> List<Passenger> {
  Strategy { painting, bag_rule, is_by_row } = strategy
  people = load.passengers(trial.crowd, flight)
  called = gate.line_up(people, painting, is_by_row: false).map(it => it.passenger)
  line = if is_by_row { plain_by_row(called, painting) } else { called }
  plain_check(line, painting, bag_rule, trial.tagging)
}
