import test_tabs { BrowserTab, css, open_tab, role, wait }
import ../rules/load { Crowd }
import ../rules/patterns { Pattern }
import ../rules/strategy { Strategy }
import ../rules/study { Study, Trial }
import ../testing/flights { seat, study_of }
import ../testing/page { at_seat, figures, open_with_results }

with test_tabs

fn labels(tab: BrowserTab) -> List<Text> { tab.texts(css("#holdups .seat")) }

fn averaged(totals: [Int], divisor: F64) -> List<Text> {
  totals.map(total => (F64(total) / divisor).to_fixed(0))
}

test "every seat shows its average for the chosen measure" {
  tab = open_with_results()
  costs = study_of(:back_to_front).costs
  expect labels(tab) == averaged(costs.map(it => it.people), 20.0)
  tab.click("Aisle blocking")
  expect labels(tab) == averaged(costs.map(it => it.ticks[..3].sum()), 40.0)
  tab.click("Seat shuffles")
  expect labels(tab) == averaged(costs.map(it => it.ticks[3]), 40.0)

  // Nobody has to be let in to an aisle seat, so all sixty are unshaded.
  expect labels(tab)[seat("14C")] == "0" and tab.count(css("#holdups .shade-0")) == 60
}

test "the map follows a plan that lines up by row" {
  tab = open_with_results()
  before = labels(tab)
  tab.click("Line up by row")
  wait(1s)
  costs = study_of(:back_to_front, is_by_row: true).costs
  expect labels(tab) == averaged(costs.map(it => it.people), 20.0) and labels(tab) != before
}

test "with a hundred flights, the averages are over all hundred" {
  set_time_limit(2m)
  tab = open_tab("/")
  wait(1s)
  study = Study(Trial { flights: 100 }, Strategy.only(Pattern.back_to_front.painting()))
  expect labels(tab) == averaged(study.costs.map(it => it.people), 100.0)

  minutes = (F64(study.costs.sum(it => it.ticks[0])) / 12000.0).to_fixed(1)
  expect tab.texts(css(".causes li"))[0] == "Lifting bags {minutes}"
  expect figures(tab)[3] == "{(study.early_boarders + 50) / 100}"
}

test "the seat that held up the most people has the strongest shade, and is named first" {
  tab = open_with_results()
  tab.click("Open One group")
  people = study_of(:one_group).costs.map(it => it.people)
  most = people.sorted()[179]
  name = seat_name(people.find(most) else panic("no seat has the most"))
  held_up = (F64(most) / 20.0).to_fixed(1)

  expect tab.texts(css(".worst li"))[0] == "{name} {held_up} people"
  expect tab.count(css("#holdups .shade-6[aria-label^='{name} holds up {held_up} people.']")) == 1
  expect tab.count(css("#holdups .shade-6")) == people.count(total => 6 * total > 5 * most)
}

test "the lost minutes are added up by cause" {
  tab = open_with_results()
  costs = study_of(:back_to_front).costs
  minutes = [0, 1, 2, 3].map(i => (F64(costs.sum(it => it.ticks[i])) / 2400.0).to_fixed(1))
  expect tab.texts(css(".causes li")) == [
    "Lifting bags {minutes[0]}",
    "Hunting for bin space {minutes[1]}",
    "Sitting down {minutes[2]}",
    "Seat shuffles {minutes[3]}",
  ]
}

test "a plan with no shuffles says so" {
  tab = open_with_results()
  tab.click("Open Outside in")
  tab.click("Seat shuffles")
  expect tab.count(css(".worst li")) == 3
  tab.type("Travel as a family", "0")
  wait(1s)
  expect tab.is_visible("Nobody was held up in this way.")
  expect tab.count(css("#holdups .shade-0")) == 180
}

test "on a nearly empty flight, the seats show tenths" {
  tab = open_with_results()
  tab.type("Seats sold", "10")
  wait(1s)
  costs = study_of(:back_to_front, Crowd { seats_sold: 10 }).costs
  expect labels(tab) == costs.map(it => (F64(it.people) / 20.0).to_fixed(1))
}

test "the bar gives each cause its share of the lost time" {
  tab = open_with_results()
  costs = study_of(:back_to_front).costs
  total = F64(costs.sum(it => it.ticks.sum()))
  for i, name in ["stowing", "hunting", "sitting", "shuffling"] {
    share = (100.0 * F64(costs.sum(it => it.ticks[i])) / total).round_to(1)
    expect tab.attribute(css(".bar .task-{name}"), "style") == "width: {share}%;"
  }
}

test "a seat's tooltip gives all three of its figures" {
  tab = open_with_results()
  cost = study_of(:back_to_front).costs[seat("21A")]
  people = (F64(cost.people) / 20.0).to_fixed(1)
  blocking = (F64(cost.ticks[..3].sum()) / 40.0).to_fixed(1)
  shuffles = (F64(cost.ticks[3]) / 40.0).to_fixed(1)
  expect tab.attribute(css("#holdups [aria-label^='21A ']"), "data-tip")
    == "21A holds up {people} people. They lose {blocking} s to aisle blocking and {shuffles} s to seat shuffles."
}

test "the keyboard can read any seat's tooltip" {
  tab = open_with_results()
  tab.focus("Seat shuffles")
  for key in ["tab", "right", "right", "up"] { tab.press(key) }
  wait(1s)
  expect tab.texts(role(:tooltip)) == [describe(study_of(:back_to_front), seat("3B"))]

  // The whole cabin is one stop for Tab.
  tab.press("tab")
  expect tab.is_focused("Download CSV")
}

test "calling one side of the aisle after the other gives its known figures and worst seats" {
  set_time_limit(2m)
  (first, last, expected) =
    each(("1D", "30F", "19:02 20:44 8 6A 7A 4A"), ("1A", "30C", "19:23 20:41 9 8E 3F 7A"))

  tab = open_tab("/")
  tab.click("Open One group")
  tab.click("Group 2")
  tab.drag(at_seat(first), at_seat(last))
  wait(1s)
  times_and_early_boarders = [0, 1, 3].map(at => figures(tab)[at])
  expect (times_and_early_boarders + tab.texts(css(".worst b"))).join(" ") == expected
}
