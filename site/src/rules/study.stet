// Boards many flights under one plan, and sums up how they went.
import json { Json }
import ./bag_check { check_bags }
import ./boarding
import ./cabin { seat_count }
import ./gate
import ./holdups { Cause, Cost, Ledger }
import ./load { Crowd, Passenger, TaggingSeconds, has_no_seat_twice, ticks_per_minute }
import ./strategy { Strategy }

pub type FlightCount = Int where 1 <= it <= 500

// The flights that every plan is tried on. They're numbered from 1.
pub data Trial { crowd: Crowd = Crowd {}, flights: FlightCount = 100, tagging: TaggingSeconds = 5 }
pub Trial is Json

// Where one flight's bags ended up.
pub data BagTally { in_bins: Int, checked: Int, with_no_bin: Int }

pub type Study {
  pub readonly trial: Trial,
  pub readonly strategy: Strategy,
  // How long each flight took to board.
  pub readonly ticks: List<Int>,
  pub readonly bag_tallies: List<BagTally>,
  // What each seat's occupants cost the others, over all the flights.
  pub readonly costs: List<Cost>,
  // How many people, over all the flights, went ahead of their seat's group to stay with family.
  pub readonly early_boarders: Int,
}
  // Each time is for the passengers that the trial gives that flight, whatever the plan.
  claim @ticks.size == @trial.flights
  claim every i, ticks in @ticks {
    passengers = load.passengers(@trial.crowd, i + 1)
    ticks == fly(passengers, @strategy, @trial.tagging).ticks
  }

  // So is each tally of bags.
  claim @bag_tallies.size == @trial.flights
  claim every i, tally in @bag_tallies {
    passengers = load.passengers(@trial.crowd, i + 1)
    tally == fly(passengers, @strategy, @trial.tagging).bag_tally
  }

pub fn Study.new(trial: Trial, strategy: Strategy) -> Study {
  claim result.trial == trial and result.strategy == strategy

  var ticks = List<Int>(), bag_tallies = List<BagTally>()
  var costs = List.filled(seat_count, Cost {}), early_boarders = 0
  for i in 0..trial.flights {
    outcome = fly(load.passengers(trial.crowd, i + 1), strategy, trial.tagging)
    ticks.push(outcome.ticks)
    bag_tallies.push(outcome.bag_tally)
    for seat, cost in outcome.costs { costs[seat].add(cost) }
    early_boarders += outcome.early_boarders
  }

  Study { trial, strategy, ticks, bag_tallies, costs, early_boarders }
}

data Outcome { ticks: Int, bag_tally: BagTally, costs: List<Cost>, early_boarders: Int }

fn fly(passengers: [Passenger], strategy: Strategy, tagging: TaggingSeconds) -> Outcome {
  proved require has_no_seat_twice(passengers) and passengers.all(it => it.tagging is none)

  // Those who are boarded are just those who were lined up, in that order.
  spec in_order = gate.line_up(passengers, strategy.painting, strategy.is_by_row)
  claim boarding.board.calls.size == 1
  claim before boarding.board(boarded, _) {
    boarded == check_bags(in_order, strategy.bag_rule, tagging).map(it => it.passenger)
  }

  // Every bag that's brought ends in just one place, and has no bin only if all 120 spaces are
  // taken.
  claim result.bag_tally.in_bins + result.bag_tally.checked + result.bag_tally.with_no_bin
    == passengers.count(it => it.bag is not none)
  claim result.bag_tally.with_no_bin >= 0
    and if result.bag_tally.with_no_bin > 0 { result.bag_tally.in_bins == 120 }

  // Under a limit, no more bags than that board, and none is left without a bin.
  claim if strategy.bag_rule.limit is some(limit) {
    result.bag_tally.in_bins <= limit and result.bag_tally.with_no_bin == 0
  }

  lined_up = gate.line_up(passengers, strategy.painting, strategy.is_by_row)
  called = check_bags(lined_up, strategy.bag_rule, tagging)
  line = called.map(it => it.passenger)
  prove load.bag_count(lined_up.map(it => it.passenger)) == load.bag_count(passengers)

  var ledger = Ledger(), ticks = 0
  ended = boarding.board(line, now => {
    ledger.note(now.aisle, line)
    ticks += 1
  })

  bag_tally = BagTally {
    in_bins: ended.bins.spaces_taken.sum(),
    checked: line.count(it => it.tagging is not none),
    with_no_bin: ended.bags_with_no_bin,
  }

  early_boarders = called.count(it => it.group < strategy.painting.group_of(it.passenger.seat))
  Outcome { ticks, bag_tally, costs: ledger.by_seat, early_boarders }
}

pub fn Study.typical_ticks(self) -> Int {
  // It's the first time by which half of the flights were seated.
  claim 2 * @ticks.count(it => it < result) < @trial.flights <= 2 * @ticks.count(it => it <= result)

  percentile(@ticks, 50)
}

pub fn Study.slow_ticks(self) -> Int {
  // It's the first time by which nine in ten were.
  claim 10 * @ticks.count(it => it < result)
    < 9 * @trial.flights
    <= 10 * @ticks.count(it => it <= result)

  percentile(@ticks, 90)
}

pub fn Study.ticks_lost_to(self, cause: Cause) -> Int { @costs.sum(cost => cost.ticks_for(cause)) }

pub fn Study.minutes_lost_per_flight(self, cause: Cause) -> F64 {
  F64(@ticks_lost_to(cause)) / F64(@trial.flights * ticks_per_minute)
}

pub fn Study.bags_checked_per_flight(self) -> F64 {
  F64(@bag_tallies.sum(it => it.checked)) / F64(@trial.flights)
}

pub fn Study.bags_with_no_bin_per_flight(self) -> F64 {
  F64(@bag_tallies.sum(it => it.with_no_bin)) / F64(@trial.flights)
}

// The number of the first flight that took this long.
pub fn Study.flight_taking(self, ticks: Int) -> Int {
  claim @ticks.get(result - 1) == ticks

  1 + (@ticks.find(ticks) else panic("no flight took that long"))
}

// How many of the flights this boarded sooner than the other did.
pub fn Study.wins_over(self, other: Study) -> Int {
  require @trial == other.trial
  claim result == range_list(0, @trial.flights).count(i => @ticks[i] < other.ticks[i])

  var wins = 0
  for i, ticks in @ticks {
    if ticks < other.ticks[i] { wins += 1 }
  }

  wins
}

// The shortest time in which at least this share of the flights had boarded.
fn percentile(times: [Int], percent: Int) -> Int {
  require not times.is_empty() and 1 <= percent <= 100
  claim times.has(result)
  claim 100 * times.count(time => time <= result) >= percent * times.size
  claim 100 * times.count(time => time < result) < percent * times.size

  times.sorted()[(times.size * percent).ceil_div(100) - 1]
}
