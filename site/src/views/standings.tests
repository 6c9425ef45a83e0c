import test_tabs { BrowserTab, css, role, wait }
import ../rules/patterns { Pattern }
import ../testing/arithmetic { bags_on_flights, seconds_at, written }
import ../testing/flights { study_of }
import ../testing/page { open_with_results, set_limit, set_name }

with test_tabs

fn column(tab: BrowserTab, number: Int) -> List<Text> {
  tab.texts(css(".standings tbody tr > :nth-child({number})"))
}

const fastest_first: List<Pattern> = [:outside_in, :pyramid, :one_group, :back_to_front]

test "the plans are listed fastest first, with their typical and slow times" {
  tab = open_with_results()
  studies = fastest_first.map(pattern => study_of(pattern))
  expect column(tab, 1) == fastest_first.map(pattern => "{pattern.title}")
  expect column(tab, 2) == studies.map(study => written(seconds_at(study, 10)))
  expect column(tab, 3) == studies.map(study => written(seconds_at(study, 18)))
}

test "wins are counted flight by flight against the open plan" {
  tab = open_with_results()
  tab.click("Open Reverse pyramid")
  expect column(tab, 4) == [
    wins_over_pyramid(:outside_in),
    "Open",
    wins_over_pyramid(:one_group),
    "0 of 20",
  ]
}

fn wins_over_pyramid(pattern: Pattern) -> Text {
  (open, rival) = (study_of(:pyramid), study_of(pattern))
  var wins = 0
  for flight in 0..20 {
    if rival.ticks[flight] < open.ticks[flight] { wins += 1 }
  }

  "{wins} of 20"
}

test "each row's drawing is of its own flights, on the scale that all of them share" {
  tab = open_with_results()
  (fastest, slowest) = (study_of(:outside_in), study_of(:back_to_front))
  shared = Scale.around(fastest.ticks + study_of(:pyramid).ticks + slowest.ticks)
  row = ".standings tbody tr:last-child"
  range = "From {written(seconds_at(slowest, 1))} to {written(seconds_at(slowest, 20))}"
  expect tab.attribute(css("{row} .spread"), "aria-label") == range
  expect tab.attribute(css("{row} .spread path"), "d") == outline(shared.bars(slowest.ticks))
  expect tab.attribute(css("{row} .typical"), "x1")
    == "{shared.percent(slowest.ticks.sorted()[9]).to_fixed(1)}%"
  expect tab.attribute(css("{row} .slow"), "x1")
    == "{shared.percent(slowest.ticks.sorted()[17]).to_fixed(1)}%"
  expect outline([0, 4, 1]) == "M1 1v-1.000h0.9V1zM2 1v-0.250h0.9V1z"
}

test "each row has its own plan's bags, and can be sorted by them" {
  tab = open_with_results()
  set_limit(tab, "0")
  wait(1s)
  brought = (F64(bags_on_flights().sum()) / 20.0).to_fixed(1)
  spare = (F64(bags_on_flights().sum(bags => max(bags - 120, 0))) / 20.0).to_fixed(1)
  tab.click(css("th button", text: "Bags with no bin"))
  expect column(tab, 1)[0] == "Back to front"
  expect column(tab, 5) == [brought, "0.0", "0.0", "0.0"]
  expect column(tab, 6) == ["0.0", spare, spare, spare]
}

test "the whole table fits a window 1280 pixels wide, even with the widest name" {
  tab = open_with_results()
  tab.resize(1280, 800)
  tab.type("Plan name", each("W", "﷽").repeat(40))
  tab.click("Duplicate plan")
  wait(1s)
  (panel, table) = (tab.bounding_box(css(".standings")), tab.bounding_box(css(".standings table")))
  expect column(tab, 1).size == 5 and table.x + table.width <= panel.x + panel.width - 14.0
  expect not tab.overflows_horizontally(css("html"))
}

test "a plan leaves the table as soon as it's deleted" {
  tab = open_with_results()
  tab.click("Delete plan")
  expect column(tab, 1) == ["Outside in", "Reverse pyramid", "One group"]
}

test "the download has each flight's seconds under each plan's name" {
  tab = open_with_results()
  set_name(tab, "Tail, then nose")
  tab.click("Download CSV")

  lines = tab.downloads()[0].text().lines()
  expect lines.size == 21
  expect lines[0].contains("Flight,\"Tail, then nose (seconds)\",Outside in (seconds),")
  listed: List<Pattern> = [:back_to_front, :outside_in, :pyramid, :one_group]
  seconds = listed.map(it => "{(study_of(it).ticks[6] + 1) / 2}").join(",")
  expect lines[7] == "7,{seconds}" + ",0,{max(bags_on_flights()[6] - 120, 0)}".repeat(4)

  tab.type("Seats sold", "50")
  expect tab.is_disabled("Download CSV")
}

test "after the seconds, the download has two counts of bags for each plan in turn" {
  tab = open_with_results()
  for _ in 0..2 { tab.click("Delete plan") }
  set_limit(tab, "0")
  wait(1s)
  tab.click("Download CSV")

  rows = tab.downloads()[0].text().lines().map(line => line.split(',').list()[3..].join(","))
  expect rows[0]
    == "Reverse pyramid (bags checked),Reverse pyramid (bags with no bin),"
      + "One group (bags checked),One group (bags with no bin)"
  expect rows[1..] == bags_on_flights().map(bags => "{bags},0,0,{max(bags - 120, 0)}")
}

// Without this mark, Excel reads the file in the computer's own encoding.
test "the download says that it's UTF-8, so a name keeps its accents" {
  tab = open_with_results()
  set_name(tab, "Zürich")
  tab.click("Download CSV")
  expect tab.downloads()[0].body.starts_with("\u{feff}Flight,Zürich (seconds),")
}
