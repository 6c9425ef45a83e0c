import ../testing/flights { seat, traveler }
import ./aisle { Place }
import ./bag_check { plain_check }
import ./bag_rule { BagRule }
import ./boarding { line_for }
import ./load { Crowd, Passenger, TaggingSeconds }
import ./patterns { Pattern }
import ./study { Trial }

test "a replay takes just as long as the study's flight did" (pattern: Pattern, rule: BagRule) {
  set_time_limit(2m)
  study = Study(Trial { flights: 3 }, pattern.painting(), rule)
  expect [1, 2, 3].map(flight => Replay(study, flight).last_tick()) == study.ticks
}

fn places_in(scene: Scene) -> List<Place> {
  aboard = scene.people.map(person => {
    if person.spot is some(spot) { Place.in_aisle(spot) } else { Place.seated(person.seat) }
  })

  aboard + List.filled(scene.expected - aboard.size, Place.at_gate)
}

test "at every tick, a replay shows the boarding that its study timed" (
  crowd: Crowd,
  pattern: Pattern,
  rule: BagRule,
  tagging: TaggingSeconds,
  is_by_row: Bool,
) {
  set_time_limit(2m)
  study =
    Study(Trial { crowd, flights: 2, tagging }, pattern.painting(), rule, is_by_row: is_by_row)
  replay = Replay(study, 2)
  called = line_for(crowd, 2, pattern, is_by_row: is_by_row)
  line = plain_check(called, pattern.painting(), rule, tagging)
  var tick = 0
  _ = boarding.board(line, now => {
    tick += 1
    scene = replay.scene_at(tick)
    expect places_in(scene) == now.aisle.places
    expect scene.seated == now.aisle.places.count(place => place is :seated(_))
    expect scene.bags_checked == line[..now.admitted].count(it => it.tagging is not none)
  })

  expect tick == replay.last_tick() and tick == study.ticks[1]
}

fn two_groups() -> Replay {
  record([
    Called { passenger: traveler("1C", bag: 20), group: 1 },
    Called { passenger: Passenger { ..traveler("2C"), party: 9 }, group: 3 },
    Called { passenger: Passenger { ..traveler("2D"), party: 9 }, group: 3 },
  ])
}

test "a replay begins with everyone at the gate" {
  scene = two_groups().scene_at(0)
  expect scene.people.is_empty() and scene.seated == 0 and scene.expected == 3
  expect scene.calling == 1 and two_groups().scene_at(1).calling == 3
}

test "a scene shows who is doing what, and the bags that are up" {
  // 1C lifts a bag from tick 31 to 51.
  scene = two_groups().scene_at(40)
  expect scene.people.map(it => it.spot) == [
    Spot { cell: 12, task: :stowing, ticks_left: 11 },
    Spot { cell: 11, task: :walking, ticks_left: 0 },
    Spot { cell: 10, task: :walking, ticks_left: 0 },
  ]
  expect scene.people.map(it => it.is_in_family) == [false, true, true]
  expect scene.calling is none
  expect [40, 50, 51].map(tick => two_groups().scene_at(tick).bags[0]) == [0, 0, 1]
  expect two_groups().scene_at(55).seated == 1
}

test "a replay stays at its end, with everyone seated" {
  scene = two_groups().scene_at(9999)
  expect scene.seated == 3 and scene.people.all(it => it.spot is none)
  expect scene.people.map(it => it.seat) == ["1C", "2C", "2D"].map(seat)
}
