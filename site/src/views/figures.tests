import test_tabs { BrowserTab, css, open_tab, wait }
import ../rules/load { Crowd }
import ../rules/patterns { Pattern }
import ../rules/strategy { Strategy }
import ../rules/study { Trial }
import ../testing/arithmetic { bags_on_flights, seconds_at, written }
import ../testing/flights { rule_of, study_of }
import ../testing/page { at_seat, figures, open_with_results, set_limit, toggle_mark }

with test_tabs

test "the figures are the open plan's, and it's measured against the best of the others" {
  tab = open_with_results()
  (open, best) = (study_of(:back_to_front), study_of(:outside_in))
  expect figures(tab) == [
    written(seconds_at(open, 10)),
    written(seconds_at(open, 18)),
    written(seconds_at(open, 10) - seconds_at(best, 10)),
    "{(open.early_boarders + 10) / 20}",
    "0.0",
    (F64(bags_on_flights().sum(bags => max(bags - 120, 0))) / 20.0).to_fixed(1),
  ]
  expect tab.is_visible("Behind Outside in")

  tab.click("Open Outside in")
  expect tab.is_visible("Ahead of Reverse pyramid")
  expect figures(tab)[3] == "{(best.early_boarders + 10) / 20}"

  tab.click("Duplicate plan")
  wait(1s)
  expect tab.is_visible("Level with Outside in") and figures(tab)[2] == "0:00"
}

test "the sliders change every plan's passengers, and are remembered" {
  tab = open_with_results()
  tab.type("Seats sold", "50")
  tab.type("Bring a bag", "20")
  tab.type("Travel as a family", "60")
  tab.reload()
  wait(1s)

  crowd = Crowd { seats_sold: 50, with_bags: 20, in_families: 60 }
  expected = [Pattern.back_to_front, :outside_in, :pyramid, :one_group].map(pattern => {
    written(seconds_at(study_of(pattern, crowd), 10))
  })

  expect tab.texts(css(".plan-time b")) == expected
  expect tab.is_visible("Each flight has 90 made-up people, the same for every plan.")
}

test "tagging takes from 0 to 20 seconds, is shared by every plan, and is remembered" {
  set_time_limit(2m)
  tab = open_with_results()
  expect tab.value("Tagging a bag") == "5" and tab.is_visible("5 s")
  expect ["min", "max"].map(end => tab.attribute("Tagging a bag", end) else "") == ["0", "20"]
  set_limit(tab, "50")
  tab.click("Open Outside in")
  set_limit(tab, "50")
  wait(1s)

  tagging = each(0, 20)
  tab.type("Tagging a bag", "{tagging}")
  expect tab.count(css(".figures.stale")) == 1
  tab.reload()
  wait(1s)
  expected = [Pattern.back_to_front, :outside_in].map(pattern => {
    strategy = Strategy { ..Strategy.only(pattern.painting()), bag_rule: rule_of(limit: 50) }
    written(seconds_at(Study(Trial { flights: 20, tagging }, strategy), 10))
  })

  expect tab.is_visible("{tagging} s") and tab.texts(css(".plan-time b"))[..2] == expected
}

test "figures are marked as out of date until a stroke has been tried" {
  tab = open_with_results()
  before = figures(tab)
  expect tab.count(css(".stale")) == 0

  tab.drag(at_seat("1A"), at_seat("30F"))
  expect tab.count(css(".figures.stale")) == 1 and figures(tab) == before
  wait(1s)
  expect tab.count(css(".stale")) == 0
  expect figures(tab)[0] == written(seconds_at(study_of(:one_group), 10))
}

test "a change to either part of a bag rule puts the figures out of date, for a copy too" {
  tab = open_with_results()
  tab.click("Duplicate plan")
  wait(1s)
  before = figures(tab)
  is_limit = each(true, false)
  if is_limit { set_limit(tab, "60") } else { toggle_mark(tab, 2) }
  expect tab.count(css(".figures.stale")) == 1 and figures(tab) == before

  wait(1s)
  rule = if is_limit { rule_of(limit: 60) } else { rule_of(marked: [2]) }
  expect tab.count(css(".stale")) == 0 and figures(tab)[0] != before[0]
  expect figures(tab)[0] == written(seconds_at(study_of(:back_to_front, rule: rule), 10))
  expect tab.texts(css(".plan-time b"))[0] == before[0]
}

test "lining up by row puts the figures out of date, and changes just that copy's" {
  tab = open_with_results()
  tab.click("Duplicate plan")
  wait(1s)
  before = figures(tab)
  tab.click("Line up by row")
  expect tab.count(css(".figures.stale")) == 1 and figures(tab) == before
  expect tab.is_disabled("Download CSV")

  wait(1s)
  expect tab.count(css(".stale")) == 0 and figures(tab)[0] != before[0]
  expect figures(tab)[0] == written(seconds_at(study_of(:back_to_front, is_by_row: true), 10))
  expect tab.texts(css(".plan-time b"))[0] == before[0]
}

test "changes that come while flights are being boarded are all counted" {
  tab = open_with_results()
  tab.type("Seats sold", "30")
  wait(65ms)
  tab.click("Delete plan")
  wait(65ms)
  tab.type("Seats sold", "40")
  wait(1s)
  expect figures(tab)[0] == written(seconds_at(study_of(:outside_in, Crowd { seats_sold: 40 }), 10))
}

test "the list gives each plan its own times and picture" {
  tab = open_with_results()
  study = study_of(:outside_in)
  (typical, slow) = (written(seconds_at(study, 10)), written(seconds_at(study, 18)))
  expect tab.texts(css(".plan-time"))[1] == "{typical} · slow {slow}"

  // Group 1 is the windows, which are along the bottom and the top.
  windows = tab.attribute(css("[aria-label='Open Outside in'] .group-1"), "d") else ""
  expect windows.starts_with("M0 17h2v3h-2zM0 0h2v3h-2zM2 17h2v3h-2z")
}

test "the cabin stays where it is as the first results come in" {
  tab = open_tab("/")
  tab.click("20 flights")
  tab.resize(each(1280, 1600), 800)
  before = tab.bounding_box(css("#painter"))
  expect figures(tab) == ["…"]
  wait(1s)
  expect figures(tab).size == 6 and tab.bounding_box(css("#painter")) == before
}

test "on a narrow screen, the figures have their room before they come in, whatever the rival's name" {
  tab = open_tab("/")
  tab.click("20 flights")
  tab.click("Open Outside in")
  tab.type("Plan name", "W".repeat(40))
  tab.click("Open One group")
  tab.resize(each(390, 800), 800)
  before = tab.bounding_box(css(".figures")).height
  expect figures(tab) == ["…"]
  wait(1s)
  expect figures(tab).size == 6 and (tab.bounding_box(css(".figures")).height - before).abs() < 1.0
  expect not tab.overflows_horizontally(css("html"))
}
