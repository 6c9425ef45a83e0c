import test_tabs { BrowserTab, css, role, wait }
import ../rules/patterns { Pattern }
import ./figures { open_with_results, seconds_at, study_of, written }

with test_tabs

fn column(tab: BrowserTab, number: Int) -> List<Text> {
  tab.texts(css(".standings tbody tr > :nth-child({number})"))
}

const fastest_first: List<Pattern> = [:outside_in, :pyramid, :one_group, :back_to_front]

test "the plans are listed fastest first, with their typical and slow times" {
  tab = open_with_results()
  studies = fastest_first.map(pattern => study_of(pattern))
  expect column(tab, 1) == fastest_first.map(pattern => "{pattern.title}")
  expect column(tab, 2) == studies.map(study => written(seconds_at(study, 10)))
  expect column(tab, 3) == studies.map(study => written(seconds_at(study, 18)))
}

test "wins are counted flight by flight against the open plan" {
  tab = open_with_results()
  tab.click("Open Reverse pyramid")
  expect column(tab, 4) == [
    wins_over_pyramid(:outside_in),
    "Open",
    wins_over_pyramid(:one_group),
    "0 of 20",
  ]
}

fn wins_over_pyramid(pattern: Pattern) -> Text {
  (open, rival) = (study_of(:pyramid), study_of(pattern))
  var wins = 0
  for flight in 0..20 {
    if rival.ticks[flight] < open.ticks[flight] { wins += 1 }
  }

  "{wins} of 20"
}

test "each row's drawing is of its own flights, on the scale that all of them share" {
  tab = open_with_results()
  (fastest, slowest) = (study_of(:outside_in), study_of(:back_to_front))
  shared = Scale.around(fastest.ticks + study_of(:pyramid).ticks + slowest.ticks)
  row = ".standings tbody tr:last-child"
  range = "From {written(seconds_at(slowest, 1))} to {written(seconds_at(slowest, 20))}"
  expect tab.attribute(css("{row} .spread"), "aria-label") == range
  expect tab.attribute(css("{row} .spread path"), "d") == outline(shared.bars(slowest.ticks))
  expect tab.attribute(css("{row} .typical"), "x1")
    == "{shared.percent(slowest.ticks.sorted()[9]).to_fixed(1)}%"
  expect tab.attribute(css("{row} .slow"), "x1")
    == "{shared.percent(slowest.ticks.sorted()[17]).to_fixed(1)}%"
  expect outline([0, 4, 1]) == "M1 1v-1.000h0.9V1zM2 1v-0.250h0.9V1z"
}

test "a plan leaves the table as soon as it's deleted" {
  tab = open_with_results()
  tab.click("Delete plan")
  expect column(tab, 1) == ["Outside in", "Reverse pyramid", "One group"]
}

test "the download has each flight's seconds under each plan's name" {
  tab = open_with_results()
  tab.type("Plan name", "Tail, then nose")
  tab.press("enter")
  tab.click("Download CSV")

  lines = tab.downloads()[0].text().lines()
  expect lines.size == 21
  expect lines[0].contains("Flight,\"Tail, then nose (seconds)\",Outside in (seconds),")
  listed: List<Pattern> = [:back_to_front, :outside_in, :pyramid, :one_group]
  expect lines[7] == "7," + listed.map(it => "{(study_of(it).ticks[6] + 1) / 2}").join(",")

  tab.type("Seats sold", "50")
  expect tab.is_disabled("Download CSV")
}

// Without this mark, Excel reads the file in the computer's own encoding.
test "the download says that it's UTF-8, so a name keeps its accents" {
  tab = open_with_results()
  tab.type("Plan name", "Zürich")
  tab.press("enter")
  tab.click("Download CSV")
  expect tab.downloads()[0].body.starts_with("\u{feff}Flight,Zürich (seconds),")
}
