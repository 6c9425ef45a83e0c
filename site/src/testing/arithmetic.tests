// Works out what the page should show. It mustn't come to use rules/clock.stet, or a study's own
// percentiles, since it checks them.
import ../rules/load { Crowd }
import ../rules/study { Study }

// The whole seconds that the flight of this rank took, where the fastest is 1.
pub fn seconds_at(study: Study, rank: Int) -> Int { (study.ticks.sorted()[rank - 1] + 1) / 2 }

pub fn written(seconds: Int) -> Text { "{seconds / 60}:{seconds % 60 / 10}{seconds % 10}" }

// How many bags are brought to each of the twenty flights.
pub fn bags_on_flights() -> List<Int> {
  List.filled_by(20, i => load.passengers(Crowd {}, i + 1).count(it => it.bag is not none))
}
