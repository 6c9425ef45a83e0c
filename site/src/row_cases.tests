// The owner's worked cases for lining up by row, read back from the page at its usual 100 flights.
import json
import test_tabs { BrowserTab, css, open_tab }
import ./rules/patterns { Pattern }
import ./testing/page {
  add_plan, badges, copy_link_in, go_to_first_flight, plan_names, set_limit, skip_to_end,
  times_and_bags, times_and_bags_of, watch_alone,
}

with test_tabs

const switch = "Line up by row"

// The names of the plans whose switch is on. It opens each plan in turn.
fn plans_by_row(tab: BrowserTab) -> List<Text> {
  var names = List<Text>()
  for name in plan_names(tab) {
    tab.click("Open {name}")
    if tab.is_checked(switch) { names.push(name) }
  }

  names
}

fn save_as_before_the_switch(tab: BrowserTab) {
  rule = `{"limit":null,"marks":[false,false,false,false,false,false]}`
  plans = [Pattern.back_to_front, :outside_in].map(pattern => {
    groups = json.encode(List.filled_by(180, seat => pattern.painting().group_of(seat)))
    named = "\"id\":{Int(pattern) + 1},\"name\":\"{pattern.title}\""
    "\{{named},\"painting\":\{\"groups\":{groups}},\"bag_rule\":{rule}}"
  })

  tab.store(:local, "workspace", "\{\"plans\":[{plans.join(",")}],\"open_at\":0}")
  tab.reload()
  expect plan_names(tab).size == 2
}

test "on a first visit or with older plans, every switch is off and the times are as they were" {
  set_time_limit(2m)
  tab = open_tab("/")
  if each(false, true) { save_as_before_the_switch(tab) }
  expect times_and_bags(tab) == "26:12 28:24 0.0 2.7"
    and times_and_bags_of(tab, "Outside in") == "16:12 17:36 0.0 2.7"
  expect plans_by_row(tab) == []
}

fn with_no_families() -> BrowserTab {
  tab = open_tab("/")
  tab.type("Travel as a family", "0")
  tab
}

fn with_alternate_rows() -> BrowserTab {
  tab = with_no_families()
  add_plan(tab, "Alternate rows")
  tab
}

// The open plan's typical and slow times.
fn times(tab: BrowserTab) -> Text { times_and_bags(tab).words().list()[..2].join(" ") }

// One plan's seconds for every flight, where the first plan is in column 1.
fn downloaded(tab: BrowserTab, column: Int) -> List<Text> {
  tab.downloads()[0].text().lines()[1..].map(line => "{line.split(',').list()[column]}")
}

test "the switch speeds up alternate rows, in the download and the replay too, until it's undone" {
  set_time_limit(3m)
  tab = with_alternate_rows()
  expect times(tab) == "14:47 16:11"
  tab.click(switch)
  expect times(tab) == "10:04 10:30"

  tab.click("Download CSV")
  expect downloaded(tab, 5)[0] == "619"

  watch_alone(tab)
  go_to_first_flight(tab)
  skip_to_end(tab)
  expect badges(tab) == ["Done in 10:19"]

  tab.click("Paint the groups")
  tab.click("Undo")
  expect not tab.is_checked(switch) and times(tab) == "14:47 16:11"
}

test "it slows outside in, and makes back to front the same as one group" {
  set_time_limit(3m)
  tab = with_no_families()
  tab.click("Open Outside in")
  expect times(tab) == "15:03 16:29"
  tab.click(switch)
  expect times(tab) == "19:49 21:23"

  for name in ["Back to front", "One group"] {
    tab.click("Open {name}")
    tab.click(switch)
    expect times(tab) == "36:25 38:40"
  }

  tab.click("Download CSV")
  expect downloaded(tab, 1).size == 100 and downloaded(tab, 1) == downloaded(tab, 4)
}

test "it works together with a bag limit" {
  set_time_limit(2m)
  tab = with_alternate_rows()
  tab.click(switch)
  set_limit(tab, "100")
  expect times_and_bags(tab) == "10:53 11:30 21.4 0.0"
}

test "a link with the switch on adds its plan once to another browser, beside the one with it off" {
  set_time_limit(2m)
  mine = open_tab("/")
  mine.click("Open Outside in")
  mine.click(switch)
  link = copy_link_in(mine)
  mine.close()

  theirs = open_tab(link, browser: "friend")
  expect plan_names(theirs).size == 5 and plans_by_row(theirs) == ["Outside in 2"]
  theirs.click("Open Outside in")
  theirs.visit(link)
  expect plan_names(theirs).size == 5 and theirs.value("Plan name") == "Outside in 2"
}
