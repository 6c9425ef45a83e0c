import ../testing/flights { line_for, study_of, ticks_to_board, traveler }
import ../testing/plain_blame { plain_costs }
import ../testing/plain_gate { plain_line }
import ./bag_rule { BagRule }
import ./painting { Painting }
import ./patterns { Pattern }

fn fly_with_no_rule(passengers: [Passenger], painting: Painting) -> Outcome {
  fly(passengers, Strategy.only(painting), 5)
}

// What each seat cost on each of a trial's flights. It's for sides.tests, and isn't in testing/
// because `fly` is private.
pub fn costs_by_flight(trial: Trial, strategy: Strategy) -> List<List<Cost>> {
  List.filled_by(trial.flights, i => {
    fly(load.passengers(trial.crowd, i + 1), strategy, trial.tagging).costs
  })
}

test "a percentile is a time that some flight really took" {
  times = [70, 20, 100, 40, 10, 90, 30, 60, 50, 80]
  expect percentile(times, 50) == 50 and percentile(times, 90) == 90
  expect percentile([7], 50) == 7 and percentile([5, 5, 9], 50) == 5
}

test "of twenty flights, the tenth fastest is typical and the eighteenth is slow" {
  study = study_of(:one_group)
  expect study.typical_ticks() == study.ticks.sorted()[9]
  expect study.slow_ticks() == study.ticks.sorted()[17]
  expect study.flight_taking(study.ticks[0]) == 1
}

test "a plan wins the flights that it boards sooner, and a tie is no win" {
  (fast, slow) = (study_of(:outside_in), study_of(:front_to_back))
  expect fast.wins_over(slow) == 20 and slow.wins_over(fast) == 0
  expect fast.wins_over(fast) == 0
}

test "the patterns finish in the order that published studies find" {
  order: List<Pattern> = [:outside_in, :one_group, :back_to_front, :front_to_back]
  expect order.map(pattern => study_of(pattern).typical_ticks()).is_sorted()
}

test "with no families, boarding outside in needs no shuffles" {
  alone = study_of(:outside_in, Crowd { in_families: 0 })
  expect alone.ticks_lost_to(:shuffling) == 0 and alone.early_boarders == 0

  together = study_of(:outside_in)
  expect together.ticks_lost_to(:shuffling) > 0 and together.early_boarders > 0
}

test "with no bags, no time goes on bins" {
  study = study_of(:one_group, Crowd { with_bags: 0 })
  expect study.ticks_lost_to(:stowing) == 0 and study.ticks_lost_to(:hunting) == 0
}

test "only those whom a family pulls ahead count as boarding early" {
  family = ["5A", "5B", "5C"].map(name => Passenger { ..traveler(name), party: 0 })
  expect fly_with_no_rule(family + [traveler("9C")], Pattern.outside_in.painting()).early_boarders
    == 2

  // Without 5A, the aisle seat is pulled ahead only as far as group 2.
  expect fly_with_no_rule(family[1..], Pattern.outside_in.painting()).early_boarders == 1
}

test "a study's costs are the sum of its flights' costs" {
  painting = Pattern.back_to_front.painting()
  study = Study(Trial { flights: 2 }, Strategy.only(painting))
  first = fly_with_no_rule(load.passengers(Crowd {}, 1), painting)
  second = fly_with_no_rule(load.passengers(Crowd {}, 2), painting)
  expect study.ticks == [first.ticks, second.ticks]
  expect study.early_boarders == first.early_boarders + second.early_boarders
  for seat, cost in study.costs {
    expect cost.people == first.costs[seat].people + second.costs[seat].people
    expect cost.ticks.sum() == first.costs[seat].ticks.sum() + second.costs[seat].ticks.sum()
  }
}

test "a study charges each seat, cause by cause, what the plain model does for its flights" {
  crowd = Crowd { seats_sold: 95, with_bags: 85, in_families: 50 }
  study = Study(Trial { crowd, flights: 3 }, Strategy.only(Pattern.pyramid.painting()))
  flights = [1, 2, 3].map(flight => plain_costs(line_for(crowd, flight, :pyramid)))
  for seat, cost in study.costs {
    expect cost.people == flights.sum(costs => costs[seat].people)
    expect cost.ticks == [0, 1, 2, 3].map(cause => flights.sum(costs => costs[seat].ticks[cause]))
  }
}

test "a study under a bag rule boards, charges and tallies the line that the plain model gives" (
  crowd: Crowd,
  pattern: Pattern,
  rule: BagRule,
  tagging: TaggingSeconds,
  is_by_row: Bool,
) {
  set_time_limit(2m)
  trial = Trial { crowd, flights: 1, tagging }
  strategy = Strategy { painting: pattern.painting(), bag_rule: rule, is_by_row }
  study = Study(trial, strategy)
  line = plain_line(trial, 1, strategy)
  expect study.ticks == [ticks_to_board(line)] and study.costs == plain_costs(line)

  brought = load.passengers(crowd, 1).count(it => it.bag is not none)
  aboard = line.count(it => it.bag is not none)
  expect study.bag_tallies == [
    BagTally {
      in_bins: min(aboard, 120),
      checked: brought - aboard,
      with_no_bin: max(aboard - 120, 0),
    },
  ]
}
