// The open plan's main figures.
import ../rules/clock
import ../rules/study { Study }
import ../state/plans
import ../state/results

pub view Figures() {
  <dl class="figures" class.stale={results.is_stale} aria-busy={results.is_stale}>
    if results.open_study is some(study) {
      <Figure label="Typical boarding" tip="Half of the flights were seated by this time">
        {clock.time(study.typical_ticks())}
      </Figure>
      <Figure label="Slow boarding" tip="Nine flights in ten were seated by this time">
        {clock.time(study.slow_ticks())}
      </Figure>
      <Margin study={study}/>
      <Figure
        label="Go early with family"
        tip="People on each flight who board before their seat's group"
      >
        {(F64(study.early_boarders) / F64(study.trial.flights)).to_fixed(0)}
      </Figure>
      <Figure label="Bags checked" tip="Bags taken at the gate, on an average flight">
        {study.bags_checked_per_flight().to_fixed(1)}
      </Figure>
      <Figure
        label="Bags with no bin"
        tip="Bags that boarded and found every bin full, on an average flight"
      >
        {study.bags_with_no_bin_per_flight().to_fixed(1)}
      </Figure>
    } else {
      <Figure label="Boarding {results.trial.flights} flights" tip="This takes a moment">
        "…"
      </Figure>
    }
  </dl>
}

view Margin(study: Study) {
  (rival, theirs) = results.comparison.best_rival(plans.open_plan.id, plans.all) else return
  behind = clock.seconds(study.typical_ticks()) - clock.seconds(theirs)
  relation = if behind > 0 { "Behind" } else if behind < 0 { "Ahead of" } else { "Level with" }

  <Figure
    label="{relation} {rival.name}"
    tip="By typical time, against the best of your other plans"
  >
    <span class.danger={behind > 0} class.success={behind < 0}>
      {clock.minutes_and_seconds(behind.abs())}
    </span>
  </Figure>
}

view Figure(label: Str, tip: Str, children: view()) {
  <div data-tip={tip} tabindex="0"><dt>{label}</dt><dd>children()</dd></div>
}
