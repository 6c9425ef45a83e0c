// The trial that's chosen, and what came of trying every plan on it.
import storage
import worker
import ../rules/comparison { Comparison }
import ../rules/load { Crowd, TaggingSeconds }
import ../rules/strategy { Strategy }
import ../rules/study { FlightCount, Study, Trial }
import ./plans

live saved = storage.slot("trial", Trial {})
pub live trial = @saved.value

// This is replaced whole, so the page never shows old figures beside new ones.
pub var comparison = Comparison(Trial {})

pub live is_stale = not @comparison.is_up_to_date(@trial, plans.all)
pub live open_study: Study? = @comparison.studies.get(plans.open_plan.id)

pub fn set_crowd(crowd: Crowd) { @saved.change(it => it.crowd = crowd) }
pub fn set_flights(flights: FlightCount) { @saved.change(it => it.flights = flights) }
pub fn set_tagging(seconds: TaggingSeconds) { @saved.change(it => it.tagging = seconds) }

task compare {
  restart on @trial, plans.all

  // A slider that's being dragged starts this over before any work is wasted.
  await sleep(60ms)

  wanted = copy @trial
  to_try = copy plans.all
  known = copy @comparison
  studies = await all_of(to_try, plan => {
    known.find(wanted, plan.strategy) else await run_study(wanted, plan.strategy)
  })

  var fresh = Comparison(wanted)
  for i, plan in to_try { fresh.add(plan.id, studies[i]) }
  @comparison = fresh
}

fn run_study(wanted: Trial, strategy: Strategy) -> Study {
  (await worker.run(() => Study(wanted, strategy))) else Study(wanted, strategy)
}
