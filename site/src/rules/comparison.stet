// The studies of several plans, side by side.
import ./strategy { Strategy }
import ./study { Study, Trial }
import ./workspace { Plan }

// The studies are kept by their plans' ids.
pub type Comparison { pub readonly trial: Trial, pub readonly studies: Map<Int, Study> = Map() }
  // Compared plans are always tried on the same flights.
  claim every _, study in @studies { study.trial == @trial }

pub fn Comparison.new(trial: Trial) -> Comparison { Comparison { trial } }

pub fn Comparison.add(edit self, plan_id: Int, study: Study) {
  if study.trial != @trial { panic("a study of other flights can't be compared") }
  @studies[plan_id] = study
}

// A study that needn't be run again, since it's of just this trial and strategy.
pub fn Comparison.find(self, trial: Trial, strategy: Strategy) -> Study? {
  claim if result is some(study) { study.trial == trial and study.strategy == strategy }

  for _, study in @studies {
    if study.trial == trial and study.strategy == strategy { return study }
  }

  none
}

pub fn Comparison.is_up_to_date(self, trial: Trial, plans: [Plan]) -> Bool {
  // Figures pass as current just when every plan's are for its strategy and the chosen settings.
  claim result
    == (@trial == trial and every plan in plans {
      @studies.get(plan.id) is some(study)
        and study.trial == trial
        and study.strategy == plan.strategy
    })

  @trial == trial
    and plans.all(plan => @studies.get(plan.id) is some(study) and study.strategy == plan.strategy)
}

// The plan that has the shortest typical time, apart from this one, and that time.
pub fn Comparison.best_rival(self, plan_id: Int, plans: [Plan]) -> (Plan, Int)? {
  rivals = plans.filter(plan => plan.id != plan_id)
  timed = rivals.filter_map(plan => (plan, (try @studies.get(plan.id)).typical_ticks()))
  timed.min_by(((_, ticks)) => ticks)
}

pub fn Comparison.all_ticks(self) -> List<Int> {
  var ticks = List<Int>()
  for _, study in @studies { ticks.extend(study.ticks) }
  ticks
}
