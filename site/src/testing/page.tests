// Works the page as a person would, and reads back what it shows.
import test_tabs { BrowserTab, css, open_tab, wait }
import ./flights { seat }

// Opens the page with a trial of 20 flights, and waits for its results.
pub fn open_with_results() -> BrowserTab {
  tab = open_tab("/")
  tab.click("20 flights")
  wait(1s)
  tab
}

pub fn plan_names(tab: BrowserTab) -> List<Text> { tab.texts(css(".plan-name")) }

pub fn set_name(tab: BrowserTab, name: Str) {
  tab.type("Plan name", name)
  tab.press("enter")
}

pub fn add_plan(tab: BrowserTab, pattern_title: Str) {
  tab.click("New plan")
  tab.click(css("[role=menuitem]", showing: pattern_title))
}

// The address, within the site, of a link to the open plan.
pub fn copy_link_in(tab: BrowserTab) -> Text {
  tab.click("Copy a link to this plan")
  (_, some(query)) = (tab.copied() else "").cut('?') else panic("the link has no query")
  "/?{query}"
}

pub fn at_seat(name: Str) -> Text { css("#seat-{seat(name)}") }

// The groups that these seats show, as one word.
pub fn groups_shown(tab: BrowserTab, names: Str) -> Text {
  all = tab.texts(css("#painter .seat"))
  names.words().list().map(name => all[seat(name)]).join("")
}

pub fn set_limit(tab: BrowserTab, entry: Str) {
  tab.type("Bag limit", entry)
  tab.press("enter")
}

pub fn toggle_mark(tab: BrowserTab, group: Int) { tab.click("Group {group} checks bags") }

// The limit that the field shows, and the groups that are ticked.
pub fn rule_shown(tab: BrowserTab) -> (Text, List<Int>) {
  marked = [1, 2, 3, 4, 5, 6].filter(group => tab.is_checked("Group {group} checks bags"))
  (tab.value("Bag limit"), marked)
}

// The names of the plans that line up by row. It opens each plan in turn.
pub fn plans_by_row(tab: BrowserTab) -> List<Text> {
  var names = List<Text>()
  for name in plan_names(tab) {
    tab.click("Open {name}")
    if tab.is_checked("Line up by row") { names.push(name) }
  }

  names
}

pub fn figures(tab: BrowserTab) -> List<Text> { tab.texts(css(".figures dd")) }

// A plan's typical time, slow time, bags checked and bags with no bin, from its row in the table.
pub fn times_and_bags_of(tab: BrowserTab, name: Str) -> Text {
  wait(1s)
  rows = tab.texts(css(".standings tbody tr > *")).chunks(7).list().map(row => row.map(it => it))
  row = rows.first_where(cells => cells[0] == name) else panic("that plan has no row")
  [1, 2, 4, 5].map(at => row[at]).join(" ")
}

// The same four for the open plan, which its figures and its row have to agree on.
pub fn times_and_bags(tab: BrowserTab) -> Text {
  row = times_and_bags_of(tab, tab.value("Plan name"))
  expect [0, 1, 4, 5].map(at => figures(tab)[at]).join(" ") == row
  row
}

// Opens the open plan's replay with no rival. Its frames are few, to keep the test quick.
pub fn watch_alone(tab: BrowserTab) {
  tab.set_frame_rate(1)
  tab.click("Watch it board")
  tab.type(css(".rival select"), "No other plan")
}

pub fn go_to_first_flight(tab: BrowserTab) {
  while tab.is_enabled("Previous flight") { tab.click("Previous flight") }
}

pub fn skip_to_end(tab: BrowserTab) {
  tab.type("Time", tab.attribute("Time", "max") else panic("the slider has no end"))
}

pub fn badges(tab: BrowserTab) -> List<Text> { tab.texts(css(".lane .badge")) }
