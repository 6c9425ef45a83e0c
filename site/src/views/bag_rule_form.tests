import json
import test_tabs { BrowserTab, css, open_tab }
import ../rules/workspace { Workspace }
import ../testing/page {
  add_plan, badges, go_to_first_flight, rule_shown, set_limit, skip_to_end, times_and_bags,
  times_and_bags_of, toggle_mark, watch_alone,
}

with test_tabs

const refusal = "Enter a whole number from 0 to 120, or leave it empty for no limit."

test "a bag rule belongs to its own plan, and is saved and duplicated with it" {
  tab = open_tab("/")
  expect rule_shown(tab) == ("", [])
  set_limit(tab, "90")
  for group in [6, 1, 3, 3] { toggle_mark(tab, group) }
  tab.reload()
  expect rule_shown(tab) == ("90", [1, 6])

  tab.click("Duplicate plan")
  expect tab.value("Plan name") == "Back to front 2" and rule_shown(tab) == ("90", [1, 6])
  tab.click("Open Outside in")
  expect rule_shown(tab) == ("", [])
}

test "a new plan has no bag rule, whatever the open one has" {
  tab = open_tab("/")
  set_limit(tab, "90")
  toggle_mark(tab, 2)
  add_plan(tab, "Front to back")
  expect rule_shown(tab) == ("", [])
}

test "a mark shows on the group where it's picked for painting" {
  tab = open_tab("/")
  expect tab.count(css(".swatch .mark")) == 0
  toggle_mark(tab, 4)
  expect tab.count(css(".swatch .mark")) == 1 and tab.count(css(".swatch.group-4 .mark")) == 1
  expect tab.attribute("Group 4", "data-tip") == "Group 4 has 30 seats, and checks its bags"
}

test "a bag limit that isn't a whole number from 0 to 120 is refused, and the old one stays" {
  tab = open_tab("/")
  set_limit(tab, "100")
  expect not tab.has_text(css(".toasts"), refusal)
  set_limit(tab, each("121", "-1", "7.5", "1e2", "ten", "1 0", "9".repeat(30)))
  expect tab.has_text(css(".toasts"), refusal) and tab.value("Bag limit") == "100"
  tab.click("Undo")
  expect tab.value("Bag limit") == "" and tab.is_disabled("Undo")
}

test "the bag limit's field shows the limit that was kept, and keeps the focus" {
  tab = open_tab("/")
  for (entry, kept) in [("0", "0"), ("120", "120"), (" 07 ", "7"), ("7", "7"), (" ", "")] {
    set_limit(tab, entry)
    expect tab.value("Bag limit") == kept and tab.is_focused("Bag limit")
  }

  expect not tab.has_text(css(".toasts"), refusal)
}

test "emptying the bag limit's field removes the limit, and Undo brings it back" {
  tab = open_tab("/")
  set_limit(tab, "100")
  tab.type("Bag limit", "")
  if each(true, false) { tab.press("enter") }
  tab.click("Undo")
  expect tab.value("Bag limit") == "100"
  tab.click("Redo")
  tab.reload()
  expect tab.value("Bag limit") == ""
}

test "each change to a bag rule is one step to undo and redo, which opens its plan" {
  tab = open_tab("/")
  set_limit(tab, "100")
  toggle_mark(tab, 2)
  tab.click("Open One group")
  tab.click("Undo")
  expect tab.value("Plan name") == "Back to front" and rule_shown(tab) == ("100", [])
  tab.click("Undo")
  expect rule_shown(tab) == ("", []) and tab.is_disabled("Undo")
  for _ in 0..2 { tab.click("Redo") }
  expect tab.value("Plan name") == "Back to front" and rule_shown(tab) == ("100", [2])
}

test "the keyboard can mark a group and undo that, and a typed digit picks no group" {
  tab = open_tab("/")
  tab.press_in("Group 2 checks bags", "space")
  expect rule_shown(tab) == ("", [2])
  tab.press("ctrl+z")
  expect rule_shown(tab) == ("", [])
  tab.press_in("Bag limit", "5")
  expect tab.attribute("Group 1", "aria-pressed") == "true"
}

type WayOut = tab_key | other_plan | other_mode | hide | close

test "a typed limit is saved to its own plan, however the field or the page is left" {
  tab = open_tab("/")
  tab.type("Bag limit", "80")
  match each(WayOut.all) {
    :tab_key => tab.press("tab")
    :other_plan => tab.click("Open One group")
    :other_mode => tab.click("Watch it board")
    :hide => tab.hide()
    :close => tab.close()
  }

  other = open_tab("/")
  for (name, limit) in [("Back to front", "80"), ("One group", "")] {
    other.click("Open {name}")
    expect other.value("Bag limit") == limit
  }
}

test "a limit that's still being typed is kept when the plan is lined up by row" {
  tab = open_tab("/")
  tab.type("Bag limit", "80")
  tab.click("Line up by row")
  tab.reload()
  expect rule_shown(tab) == ("80", []) and tab.is_checked("Line up by row")
}

test "a tab that was asleep keeps the part of the rule that another tab set" {
  tab = open_tab("/")
  var theirs = Workspace()
  theirs.revise(1, :bag_limit(50))
  tab.store(:local, "workspace", json.encode(theirs), is_heard: false)
  tab.hide()
  tab.show()
  toggle_mark(tab, 3)
  expect rule_shown(tab) == ("50", [3])
}

// The figures from here on are for the page's usual 100 flights.

test "a limit and the tagging time change just the plan that has the limit" {
  set_time_limit(2m)
  tab = open_tab("/")
  tab.click("Open Outside in")
  set_limit(tab, "0")
  expect times_and_bags(tab) == "19:13 19:45 121.2 0.0"
  set_limit(tab, "100")
  expect times_and_bags(tab) == "15:16 16:23 21.2 0.0"
    and times_and_bags_of(tab, "Back to front") == "26:12 28:24 0.0 2.7"
  tab.type("Tagging a bag", "10")
  expect times_and_bags(tab) == "16:51 18:17 21.2 0.0"
    and times_and_bags_of(tab, "Back to front") == "26:12 28:24 0.0 2.7"
}

test "on a full flight, a limit of 120 finds every bag a bin, and marking the last group doesn't" {
  set_time_limit(2m)
  tab = open_tab("/")
  tab.type("Seats sold", "100")
  tab.type("Bring a bag", "85")
  expect times_and_bags(tab) == "36:58 39:44 0.0 33.5"
  set_limit(tab, "120")
  expect times_and_bags(tab) == "30:26 32:51 33.5 0.0"
  set_limit(tab, "")
  toggle_mark(tab, 6)
  expect times_and_bags(tab) == "31:32 33:56 25.5 8.1"
}

test "a limit and a mark together give the same flight in the download and the replay" {
  set_time_limit(3m)
  tab = open_tab("/")
  set_limit(tab, "90")
  toggle_mark(tab, 1)
  expect times_and_bags(tab) == "23:39 24:52 31.3 0.0"

  tab.click("Download CSV")
  cells = tab.downloads()[0].text().lines()[1].split(',').list()
  expect [0, 1, 5, 6].map(at => cells[at]) == ["1", "1422", "36", "0"]
  expect [2, 7, 8].map(at => cells[at]) == ["902", "0", "6"]

  watch_alone(tab)
  go_to_first_flight(tab)
  skip_to_end(tab)
  expect badges(tab) == ["Done in 23:42"]
  expect tab.texts(css(".lane .checked")) == ["36 bags checked"]
  expect tab.count(css(".bin .bag")) == 90
}
