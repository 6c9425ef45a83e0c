// "Line up by row", and what it does to a plan's times.
import test_tabs { BrowserTab, css, open_tab }
import ../testing/page {
  add_plan, badges, go_to_first_flight, set_limit, skip_to_end, times_and_bags, watch_alone,
}

with test_tabs

test "lining up by row belongs to its own plan, and is saved and duplicated with it" {
  tab = open_tab("/")
  tab.click("Line up by row")
  tab.reload()
  expect tab.is_checked("Line up by row")
  tab.click("Open Outside in")
  expect not tab.is_checked("Line up by row")

  tab.click("Open Back to front")
  tab.click("Duplicate plan")
  expect tab.value("Plan name") == "Back to front 2" and tab.is_checked("Line up by row")
  add_plan(tab, "Front to back")
  expect not tab.is_checked("Line up by row")
}

test "turning lining up by row on or off is one step to undo and redo, which opens its plan" {
  tab = open_tab("/")
  for _ in 0..2 { tab.press_in("Line up by row", "space") }
  expect not tab.is_checked("Line up by row") and tab.is_focused("Line up by row")
  tab.press("ctrl+z")
  expect tab.is_checked("Line up by row")
  tab.click("Undo")
  expect not tab.is_checked("Line up by row") and tab.is_disabled("Undo")

  tab.click("Open One group")
  tab.click("Redo")
  expect tab.value("Plan name") == "Back to front" and tab.is_checked("Line up by row")
}

// The figures from here on are for the page's usual 100 flights.

fn with_no_families() -> BrowserTab {
  tab = open_tab("/")
  tab.type("Travel as a family", "0")
  tab
}

fn with_alternate_rows() -> BrowserTab {
  tab = with_no_families()
  add_plan(tab, "Alternate rows")
  tab
}

// The open plan's typical and slow times.
fn times(tab: BrowserTab) -> Text { times_and_bags(tab).words().list()[..2].join(" ") }

// One plan's seconds for every flight, where the first plan is in column 1.
fn downloaded(tab: BrowserTab, column: Int) -> List<Text> {
  tab.downloads()[0].text().lines()[1..].map(line => "{line.split(',').list()[column]}")
}

test "lining up by row speeds up alternate rows, in the download and the replay too, until Undo" {
  set_time_limit(3m)
  tab = with_alternate_rows()
  expect times(tab) == "14:47 16:11"
  tab.click("Line up by row")
  expect times(tab) == "10:04 10:30"

  tab.click("Download CSV")
  expect downloaded(tab, 5)[0] == "619"

  watch_alone(tab)
  go_to_first_flight(tab)
  skip_to_end(tab)
  expect badges(tab) == ["Done in 10:19"]

  tab.click("Paint the groups")
  tab.click("Undo")
  expect not tab.is_checked("Line up by row") and times(tab) == "14:47 16:11"
}

test "lining up by row slows outside in, and makes back to front the same as one group" {
  set_time_limit(3m)
  tab = with_no_families()
  tab.click("Open Outside in")
  expect times(tab) == "15:03 16:29"
  tab.click("Line up by row")
  expect times(tab) == "19:49 21:23"

  for name in ["Back to front", "One group"] {
    tab.click("Open {name}")
    tab.click("Line up by row")
    expect times(tab) == "36:25 38:40"
  }

  tab.click("Download CSV")
  expect downloaded(tab, 1).size == 100 and downloaded(tab, 1) == downloaded(tab, 4)
}

test "alternate rows, lined up by row and under a bag limit, gives its known figures" {
  set_time_limit(2m)
  tab = with_alternate_rows()
  tab.click("Line up by row")
  set_limit(tab, "100")
  expect times_and_bags(tab) == "10:53 11:30 21.4 0.0"
}
