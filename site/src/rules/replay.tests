import ../testing/flights { seat, traveler }
import ../testing/plain_boarding { Cabin }
import ../testing/plain_gate { plain_line }
import ./aisle { Place }
import ./bag_rule { BagRule }
import ./load { Crowd, Passenger, TaggingSeconds }
import ./patterns { Pattern }
import ./strategy { Strategy }
import ./study { Trial }

test "a replay takes just as long as the study's flight did" (pattern: Pattern, rule: BagRule) {
  set_time_limit(2m)
  strategy = Strategy { painting: pattern.painting(), bag_rule: rule, is_by_row: false }
  study = Study(Trial { flights: 3 }, strategy)
  expect [1, 2, 3].map(flight => Replay(study, flight).last_tick()) == study.ticks
}

fn places_in(scene: Scene) -> List<Place> {
  aboard = scene.people.map(person => {
    if person.spot is some(spot) { Place.in_aisle(spot) } else { Place.seated(person.seat) }
  })

  aboard + List.filled(scene.expected - aboard.size, Place.at_gate)
}

test "at every tick, a replay shows the boarding that its study timed" (
  crowd: Crowd,
  pattern: Pattern,
  rule: BagRule,
  tagging: TaggingSeconds,
  is_by_row: Bool,
) {
  set_time_limit(2m)
  trial = Trial { crowd, flights: 2, tagging }
  strategy = Strategy { painting: pattern.painting(), bag_rule: rule, is_by_row }
  study = Study(trial, strategy)
  replay = Replay(study, 2)
  line = plain_line(trial, 2, strategy)
  var tick = 0
  _ = boarding.board(line, now => {
    tick += 1
    scene = replay.scene_at(tick)
    expect places_in(scene) == now.aisle.places
    expect scene.seated == now.aisle.places.count(place => place is :seated(_))
    expect scene.bags_checked == line[..now.admitted].count(it => it.tagging is not none)
  })

  expect tick == replay.last_tick() and tick == study.ticks[1]
}

fn two_groups() -> Replay {
  record([
    Called { passenger: traveler("1C", lift: 20), group: 1 },
    Called { passenger: Passenger { ..traveler("2C"), party: 9 }, group: 3 },
    Called { passenger: Passenger { ..traveler("2D"), party: 9 }, group: 3 },
  ])
}

test "a replay begins with everyone at the gate" {
  scene = two_groups().scene_at(0)
  expect scene.people.is_empty() and scene.seated == 0 and scene.expected == 3
  expect scene.calling == 1 and two_groups().scene_at(1).calling == 3
}

test "a scene shows who is doing what, and the bags that are up" {
  // 1C lifts a bag from tick 31 to 51.
  scene = two_groups().scene_at(40)
  expect scene.people.map(it => it.spot) == [
    Spot { cell: 12, task: :stowing, ticks_left: 11 },
    Spot { cell: 11, task: :walking, ticks_left: 0 },
    Spot { cell: 10, task: :walking, ticks_left: 0 },
  ]
  expect scene.people.map(it => it.is_in_family) == [false, true, true]
  expect scene.calling is none
  expect [40, 50, 51].map(tick => two_groups().scene_at(tick).bags_lifted[0]) == [0, 0, 1]
  expect two_groups().scene_at(55).seated == 1
}

test "a replay stays at its end, with everyone seated" {
  scene = two_groups().scene_at(9999)
  expect scene.seated == 3 and scene.people.all(it => it.spot is none)
  expect scene.people.map(it => it.seat) == ["1C", "2C", "2D"].map(seat)
}

fn expect_bags_where_the_model_has_them(crowd: Crowd, pattern: Pattern, rule: BagRule) {
  trial = Trial { crowd, flights: 1 }
  strategy = Strategy { painting: pattern.painting(), bag_rule: rule, is_by_row: false }
  replay = Replay(Study(trial, strategy), 1)
  var model = Cabin(plain_line(trial, 1, strategy))
  for tick in 0..=replay.last_tick() {
    scene = replay.scene_at(tick)
    expect scene.bags_lifted.map(count => Int(count)) == model.bags_lifted
    for who, person in scene.people { expect person.has_bag_in_hand == model.in_hand.has(who) }
    model.tick()
  }
}

test "with more bags than fit, a replay has each bag where the model does, at every tick" {
  set_time_limit(2m)
  crowd = Crowd { seats_sold: 100, with_bags: 90 }
  expect_bags_where_the_model_has_them(crowd, each(Pattern.all), BagRule {})
}

test "a replay of any flight has each bag where the model does, at every tick" (
  crowd: Crowd,
  pattern: Pattern,
  rule: BagRule,
) {
  set_time_limit(2m)
  expect_bags_where_the_model_has_them(crowd, pattern, rule)
}
