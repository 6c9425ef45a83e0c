// The owner's worked cases for bag rules, read back from the page at its usual 100 flights.
import json
import test_tabs { BrowserTab, css, open_tab, wait }
import ./rules/patterns { Pattern }
import ./testing/page {
  badges, copy_link_in, go_to_first_flight, plan_names, rule_shown, set_limit, skip_to_end,
  times_and_bags, times_and_bags_of, toggle_mark, watch_alone,
}

with test_tabs

const usual_back_to_front = "26:12 28:24 0.0 2.7"

fn save_as_before_bag_rules(tab: BrowserTab) {
  plans = [Pattern.back_to_front, :outside_in].map(pattern => {
    groups = json.encode(List.filled_by(180, seat => pattern.painting().group_of(seat)))
    "\{\"id\":{Int(pattern) + 1},\"name\":\"{pattern.title}\",\"painting\":\{\"groups\":{groups}}}"
  })

  tab.store(:local, "workspace", "\{\"plans\":[{plans.join(",")}],\"open_at\":0}")
  tab.store(
    :local,
    "trial",
    `{"crowd":{"seats_sold":90,"with_bags":75,"in_families":30},"flights":100}`,
  )
  tab.reload()
  expect plan_names(tab).size == 2
}

test "with no bag rule, on a first visit or with older plans, the times are as they were" {
  set_time_limit(2m)
  tab = open_tab("/")
  if each(false, true) { save_as_before_bag_rules(tab) }
  expect times_and_bags(tab) == usual_back_to_front and rule_shown(tab) == ("", [])
  expect times_and_bags_of(tab, "Outside in") == "16:12 17:36 0.0 2.7"
}

test "settings from before bag rules are kept, with 5 seconds of tagging" {
  tab = open_tab("/")
  tab.store(
    :local,
    "trial",
    `{"crowd":{"seats_sold":40,"with_bags":75,"in_families":30},"flights":20}`,
  )
  tab.reload()
  expect tab.value("Seats sold") == "40" and tab.value("Tagging a bag") == "5"
}

test "a limit and the tagging time change just the plan that has the limit" {
  set_time_limit(2m)
  tab = open_tab("/")
  tab.click("Open Outside in")
  set_limit(tab, "0")
  expect times_and_bags(tab) == "19:13 19:45 121.2 0.0"
  set_limit(tab, "100")
  expect times_and_bags(tab) == "15:16 16:23 21.2 0.0"
    and times_and_bags_of(tab, "Back to front") == usual_back_to_front
  tab.type("Tagging a bag", "10")
  expect times_and_bags(tab) == "16:51 18:17 21.2 0.0"
    and times_and_bags_of(tab, "Back to front") == usual_back_to_front
}

test "on a full flight, a limit of 120 finds every bag a bin, and marking the last group doesn't" {
  set_time_limit(2m)
  tab = open_tab("/")
  tab.type("Seats sold", "100")
  tab.type("Bring a bag", "85")
  expect times_and_bags(tab) == "36:58 39:44 0.0 33.5"
  set_limit(tab, "120")
  expect times_and_bags(tab) == "30:26 32:51 33.5 0.0"
  set_limit(tab, "")
  toggle_mark(tab, 6)
  expect times_and_bags(tab) == "31:32 33:56 25.5 8.1"
}

fn with_limit_and_mark() -> BrowserTab {
  tab = open_tab("/")
  set_limit(tab, "90")
  toggle_mark(tab, 1)
  tab
}

test "a limit and a mark together give the same flight in the download and the replay" {
  set_time_limit(3m)
  tab = with_limit_and_mark()
  expect times_and_bags(tab) == "23:39 24:52 31.3 0.0"

  tab.click("Download CSV")
  cells = tab.downloads()[0].text().lines()[1].split(',').list()
  expect [0, 1, 5, 6].map(at => cells[at]) == ["1", "1422", "36", "0"]
  expect [2, 7, 8].map(at => cells[at]) == ["902", "0", "6"]

  watch_alone(tab)
  go_to_first_flight(tab)
  skip_to_end(tab)
  expect badges(tab) == ["Done in 23:42"]
  expect tab.texts(css(".lane .checked")) == ["36 bags checked"]
  expect tab.count(css(".bin .bag")) == 90
}

test "a link to that plan adds it once to another browser, beside the plan with its painting" {
  set_time_limit(2m)
  mine = with_limit_and_mark()
  link = copy_link_in(mine)
  mine.close()

  theirs = open_tab(link, browser: "friend")
  expect plan_names(theirs).size == 5 and rule_shown(theirs) == ("90", [1])
  expect times_and_bags(theirs) == "23:39 24:52 31.3 0.0"
    and times_and_bags_of(theirs, "Back to front") == usual_back_to_front
  theirs.visit(link)
  expect plan_names(theirs).size == 5
}
