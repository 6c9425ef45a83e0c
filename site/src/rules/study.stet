// Boards many flights with one painting, and sums up how they went.
import json { Json }
import ./boarding
import ./cabin { seat_count }
import ./gate
import ./holdups { Cause, Cost, Ledger }
import ./load { Crowd, Passenger, has_no_seat_twice, ticks_per_minute }
import ./painting { Painting }

pub type FlightCount = Int where 1 <= it <= 500

// The flights that every plan is tried on. They're numbered from 1.
pub data Trial { crowd: Crowd = Crowd {}, flights: FlightCount = 100 }
pub Trial is Json

pub type Study {
  pub readonly trial: Trial,
  pub readonly painting: Painting,
  // How long each flight took to board.
  pub readonly ticks: List<Int>,
  // What each seat's occupants cost the others, over all the flights.
  pub readonly costs: List<Cost>,
  // How many people, over all the flights, went ahead of their seat's group to stay with family.
  pub readonly early_boarders: Int,
}
  // Each time is for the passengers that the trial gives that flight, whatever the painting.
  claim @ticks.size == @trial.flights
  claim every i, ticks in @ticks {
    ticks == fly(load.passengers(@trial.crowd, i + 1), @painting).ticks
  }

pub fn Study.new(trial: Trial, painting: Painting) -> Study {
  claim result.trial == trial and result.painting == painting

  var ticks = List<Int>(), costs = List.filled(seat_count, Cost {}), early_boarders = 0
  for i in 0..trial.flights {
    outcome = fly(load.passengers(trial.crowd, i + 1), painting)
    ticks.push(outcome.ticks)
    for seat, cost in outcome.costs { costs[seat].add(cost) }
    early_boarders += outcome.early_boarders
  }

  Study { trial, painting, ticks, costs, early_boarders }
}

data Outcome { ticks: Int, costs: List<Cost>, early_boarders: Int }

fn fly(passengers: [Passenger], painting: Painting) -> Outcome {
  proved require has_no_seat_twice(passengers)

  // Those who are boarded are just those who were lined up, in that order.
  claim boarding.board.calls.size == 1
  claim before boarding.board(boarded, _) {
    boarded == gate.line_up(passengers, painting).map(it => it.passenger)
  }

  called = gate.line_up(passengers, painting)
  line = called.map(it => it.passenger)
  var ledger = Ledger(), ticks = 0
  _ = boarding.board(line, now => {
    ledger.note(now.aisle, line)
    ticks += 1
  })

  early_boarders = called.count(it => it.group < painting.group_of(it.passenger.seat))
  Outcome { ticks, costs: ledger.by_seat, early_boarders }
}

pub fn Study.typical_ticks(self) -> Int {
  // It's the first time by which half of the flights were seated.
  claim 2 * @ticks.count(it => it < result) < @trial.flights <= 2 * @ticks.count(it => it <= result)

  percentile(@ticks, 50)
}

pub fn Study.slow_ticks(self) -> Int {
  // It's the first time by which nine in ten were.
  claim 10 * @ticks.count(it => it < result)
    < 9 * @trial.flights
    <= 10 * @ticks.count(it => it <= result)

  percentile(@ticks, 90)
}

pub fn Study.ticks_lost_to(self, cause: Cause) -> Int { @costs.sum(cost => cost.ticks_for(cause)) }

pub fn Study.minutes_lost_per_flight(self, cause: Cause) -> F64 {
  F64(@ticks_lost_to(cause)) / F64(@trial.flights * ticks_per_minute)
}

// The number of the first flight that took this long.
pub fn Study.flight_taking(self, ticks: Int) -> Int {
  claim @ticks.get(result - 1) == ticks

  1 + (@ticks.find(ticks) else panic("no flight took that long"))
}

// How many of the flights this boarded sooner than the other did.
pub fn Study.wins_over(self, other: Study) -> Int {
  require @trial == other.trial
  claim result == range_list(0, @trial.flights).count(i => @ticks[i] < other.ticks[i])

  var wins = 0
  for i, ticks in @ticks {
    if ticks < other.ticks[i] { wins += 1 }
  }

  wins
}

// The shortest time in which at least this share of the flights had boarded.
fn percentile(times: [Int], percent: Int) -> Int {
  require not times.is_empty() and 1 <= percent <= 100
  claim times.has(result)
  claim 100 * times.count(time => time <= result) >= percent * times.size
  claim 100 * times.count(time => time < result) < percent * times.size

  times.sorted()[(times.size * percent).ceil_div(100) - 1]
}
