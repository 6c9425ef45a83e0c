import test_tabs { BrowserTab, css, open_tab, wait }
import ../rules/aisle { Spot }
import ../rules/cabin { seat_name }
import ../rules/load { Crowd, Passenger }
import ../rules/patterns { Pattern }
import ../rules/replay { Replay }
import ../testing/arithmetic { seconds_at, written }
import ../testing/flights { study_of }
import ../testing/page { badges, open_with_results, skip_to_end, toggle_mark, watch_alone }

with test_tabs

fn watching() -> BrowserTab {
  tab = open_with_results()
  tab.set_frame_rate(5)
  tab.click("Watch it board")
  tab
}

fn clock_shown(tab: BrowserTab) -> Text { tab.texts(css(".clock"))[0] }

fn done_in(pattern: Pattern, flight: Int) -> Text {
  "Done in {written((study_of(pattern).ticks[flight - 1] + 1) / 2)}"
}

fn flight_ranked(rank: Int) -> Int {
  ticks = study_of(:back_to_front).ticks
  1 + (ticks.find(ticks.sorted()[rank - 1]) else panic("no flight has that rank"))
}

test "the typical flight takes the typical time, and the best rival boards that same flight" {
  tab = watching()
  flight = flight_ranked(10)
  expect tab.is_visible("Flight {flight} of 20")
  expect tab.texts(css(".lane h3")) == ["Back to front", "Outside in"]

  skip_to_end(tab)
  expect clock_shown(tab) == written(seconds_at(study_of(:back_to_front), 10))
  expect badges(tab) == [done_in(:back_to_front, flight), done_in(:outside_in, flight)]
  expect tab.texts(css(".seated")) == ["162 of 162 seated", "162 of 162 seated"]
}

test "another flight and another rival can be chosen, and each starts from the beginning" {
  tab = watching()
  skip_to_end(tab)
  tab.click("Slow flight")
  expect clock_shown(tab) == "0:00" and tab.is_visible("Flight {flight_ranked(18)} of 20")

  tab.click("Previous flight")
  tab.type(css(".rival select"), "One group")
  skip_to_end(tab)
  flight = flight_ranked(18) - 1
  expect badges(tab) == [done_in(:back_to_front, flight), done_in(:one_group, flight)]

  tab.type(css(".rival select"), "No other plan")
  expect tab.texts(css(".lane h3")) == ["Back to front"]
}

test "a flight that's no longer among those tried gives way to the last one that is" {
  set_time_limit(2m)
  tab = watching()
  tab.click("100 flights")
  wait(1s)
  tab.click("Next flight")
  while tab.texts(css(".stepper span"))[0].words().list()[1].to_int() is some(0..=20) {
    tab.click("Next flight")
  }

  tab.click("20 flights")
  wait(1s)
  skip_to_end(tab)
  expect tab.is_visible("Flight 20 of 20") and badges(tab)[0] == done_in(:back_to_front, 20)
}

test "a replay of the old passengers is marked as out of date until the new ones are in" {
  tab = watching()
  tab.type("Seats sold", "50")
  expect tab.texts(css(".stale .seated")) == ["0 of 162 seated", "0 of 162 seated"]
  wait(1s)
  skip_to_end(tab)
  expect tab.count(css(".stale")) == 0 and tab.texts(css(".seated"))[0] == "90 of 90 seated"
}

test "a plan never races itself, or one that has been deleted" {
  tab = watching()
  tab.type(css(".rival select"), "One group")
  tab.click("Open One group")
  expect tab.texts(css(".lane h3")) == ["One group", "Outside in"]
  for _ in 0..3 { tab.click("Delete plan") }
  expect tab.texts(css(".lane h3")) == ["Back to front"]
}

test "the clock runs at the chosen speed, and stops for Pause" {
  tab = watching()
  wait(200ms)
  tab.click("Pause")
  tab.type("Time", "120")
  wait(1s)
  expect clock_shown(tab) == "1:00"

  tab.click("60×")
  tab.click("Play")
  wait(1s)
  expect clock_shown(tab) == "2:00"
}

test "a replay stops when the last passenger sits, and can be played again" {
  tab = watching()
  last = (tab.attribute("Time", "max") else "").to_int() else panic("the slider has no end")
  tab.type("Time", "{last - 5}")
  tab.click("Play")
  wait(1s)
  expect tab.count(css(".in-aisle")) == 0
  tab.click("Replay")
  expect clock_shown(tab) == "0:00" and tab.count(css(".person")) == 0
  expect badges(tab) == ["Calling group 1", "Calling group 1"]
}

test "a replay calls the last group until the gate closes, and then says when it was done" {
  set_time_limit(2m)
  tab = open_tab("/")
  wait(1s)
  watch_alone(tab)
  expect tab.is_visible("Flight 56 of 100")

  for (tick, time, badge, seated) in [
    (2834, "23:37", "Calling group 6", 147), (2836, "23:38", "Gate closed", 148),
  ] {
    tab.type("Time", "{tick}")
    expect clock_shown(tab) == time and badges(tab) == [badge]
    expect tab.texts(css(".seated")) == ["{seated} of 162 seated"]
  }

  skip_to_end(tab)
  expect badges(tab) == ["Done in 26:12"]
}

fn position(tab: BrowserTab, name: Str) -> Text? {
  tab.attribute(css(".lane:first-child [data-seat='{name}']"), "style")
}

test "people in the aisle are drawn apart, and each ends up drawn in their own seat" {
  tab = watching()
  people = load.passengers(Crowd {}, flight_ranked(10))
  tab.type("Time", "900")
  walkers = people.map(it => seat_name(it.seat)).filter(name => {
    tab.count(css(".lane:first-child .in-aisle[data-seat='{name}']")) == 1
  })

  expect walkers.size > 10 and Set.of(walkers.map(name => position(tab, name))).size == walkers.size

  skip_to_end(tab)
  for passenger in people {
    x = 128 + 32 * (passenger.seat / 6)
    y = [89, 60, 31, -31, -60, -89][passenger.seat % 6]
    expect (position(tab, seat_name(passenger.seat)) else "").contains("translate: {x}px {y}px")
  }

  bags = min(people.count(it => it.bag is not none), 120)
  expect tab.count(css(".lane:first-child .bin .bag")) == bags
}

fn ring_for(spot: Spot) -> Text {
  if spot.ticks_left == 0 { return "waiting" }
  match spot.task {
    :carrying => "walking"
    :standing => "shuffling"
    else => spot.task.name
  }
}

test "in the middle of a shuffle, everyone is drawn in their place, group and task" {
  tab = watching()
  replay = Replay(study_of(:back_to_front), flight_ranked(10))
  var tick = 900
  while not replay.scene_at(tick).people.any(it => it.spot?.task == :standing) { tick += 1 }
  tab.type("Time", "{tick}")

  people = replay.scene_at(tick).people
  expect tab.texts(css(".seated"))[0] == "{people.count(it => it.spot is none)} of 162 seated"
  expect tab.count(css(".lane:first-child .family")) == people.count(it => it.is_in_family)
  for person in people {
    spot = person.spot else continue
    name = seat_name(person.seat)
    drawn = ".lane:first-child .group-{person.group}[data-seat='{name}'] .task-{ring_for(spot)}"
    expect tab.count(css(drawn)) == 1

    // Cell 12 is beside row 1.
    if spot.cell >= 12 {
      expect (position(tab, name) else "").contains("translate: {130 + 32 * (spot.cell - 12)}px")
    }
  }
}

test "bags are drawn in the hands of those who have them, and in the bins that they went into" {
  tab = watching()
  tab.type("Time", "900")
  scene = Replay(study_of(:back_to_front), flight_ranked(10)).scene_at(900)
  for person in scene.people {
    drawn = css(".lane:first-child [data-seat='{seat_name(person.seat)}'] .bag")
    expect tab.count(drawn) == if person.has_bag_in_hand { 1 } else { 0 }
  }

  // Each pair of bins is centered on the middle of its three rows, and the first is on A's side.
  expect scene.bags_lifted.has(5) and scene.bags_lifted.has(6)
  for bin, bags in scene.bags_lifted {
    place = "translate({162 + 96 * (bin / 2)}.0 {if bin % 2 == 0 { 110 } else { -110 }}.0)"
    drawn = ".lane:first-child .bin[transform='{place}']"
    expect tab.count(css("{drawn} .bag")) == bags
    expect tab.count(css("{drawn}.full")) == if bags == 6 { 1 } else { 0 }
  }
}

// How many bags are drawn in hands and in bins, that many seconds in.
fn bags_at(tab: BrowserTab, seconds: Int) -> (Int, Int) {
  tab.type("Time", "{2 * seconds}")
  (tab.count(css(".person .bag")), tab.count(css(".bin .bag")))
}

test "a bag goes from its owner's hand to its bin as the lift ends" {
  set_time_limit(2m)
  tab = open_tab("/")
  tab.type("Travel as a family", "0")
  wait(1s)
  watch_alone(tab)
  expect tab.is_visible("Flight 24 of 100")

  expect bags_at(tab, 48) == (12, 0) and bags_at(tab, 50) == (11, 1)
  expect bags_at(tab, 18 * 60 + 12) == (17, 87)
  beside_row_9 = ".in-aisle[style*='translate: 386px']"
  expect tab.count(css(beside_row_9)) == 1 and tab.count(css("{beside_row_9} .bag")) == 0

  skip_to_end(tab)
  expect clock_shown(tab) == "26:19" and tab.count(css(".person .bag")) == 0
  expect tab.count(css(".bin .bag")) == 120
  expect load.passengers(Crowd { in_families: 0 }, 24).count(it => it.bag is not none) == 123
}

test "those whose bags were checked walk without them, and each lane counts its own so far" {
  tab = open_with_results()
  for group in 1..=6 { toggle_mark(tab, group) }
  wait(1s)
  tab.set_frame_rate(5)
  tab.click("Watch it board")
  tab.type("Time", "0")
  expect tab.texts(css(".lane .checked")) == ["0 bags checked", "0 bags checked"]

  flight = tab.texts(css(".stepper span"))[0].words().list()[1].to_int() else panic("no flight")
  with_bags = load.passengers(Crowd {}, flight).filter(it => it.bag is not none)
  tab.type("Time", "600")
  through = with_bags.count(
    it => tab.count(css(".lane:first-child [data-seat='{seat_name(it.seat)}']")) == 1
  )
  expect 1 < through < with_bags.size and tab.count(css(".lane:first-child .in-aisle")) > 0
  expect tab.texts(css(".lane .checked")) == ["{through} bags checked", "0 bags checked"]
  expect tab.count(css(".lane:first-child .bag")) == 0
  expect tab.count(css(".lane:last-child .person .bag")) > 0

  skip_to_end(tab)
  expect tab.texts(css(".lane .checked")) == ["{with_bags.size} bags checked", "0 bags checked"]
}

// Reads a finished lane back, and compares it with the passengers and the painting alone.
fn expect_lane_to_have_boarded(tab: BrowserTab, lane: Int, people: [Passenger], pattern: Pattern) {
  painting = pattern.painting()
  within = ".lane:nth-child({lane})"
  expect tab.count(css("{within} .person")) == people.size
  for group in 1..=6 {
    expect tab.count(css("{within} .empty-seats .group-{group}")) == painting.seats_in(group)
  }

  var called = List<(Int, Int, Text)>()
  for person in people {
    party = people.filter(other => other.party == person.party)
    group = party.map(member => painting.group_of(member.seat)).sorted()[0]
    drawn = ".group-{group}[data-seat='{seat_name(person.seat)}']"
    expect tab.count(css("{within} {drawn} .family")) == if party.size > 1 { 1 } else { 0 }
    called.push((group, person.party, drawn))
  }

  // People are drawn in the order that they came through the gate.
  called.sort()
  for i in 1..called.size {
    ((_, party_ahead, ahead), (_, party, behind)) = (called[i - 1], called[i])
    if party != party_ahead { expect tab.count(css("{within} {ahead} ~ {behind}")) == 1 }
  }

  // Some family did go early, or this would show little.
  expect people.any(person => {
    called.any(
      ((group, party, _)) => party == person.party and group < painting.group_of(person.seat)
    )
  })
}

test "both lanes board the chosen flight's passengers, with each family in its earliest group" {
  tab = watching()
  tab.type("Seats sold", "50")
  tab.type("Travel as a family", "80")
  wait(1s)
  crowd = Crowd { seats_sold: 50, in_families: 80 }
  study = study_of(:back_to_front, crowd)
  flight = study.flight_taking(study.typical_ticks()) - 1
  tab.click("Previous flight")
  tab.type(css(".rival select"), "Reverse pyramid")
  expect tab.is_visible("Flight {flight} of 20")

  skip_to_end(tab)
  expect_lane_to_have_boarded(tab, 1, load.passengers(crowd, flight), :back_to_front)
  expect_lane_to_have_boarded(tab, 2, load.passengers(crowd, flight), :pyramid)
}
