// The list of plans, from which one is opened.
import icons { Icon }
import widgets/menus
import ../rules/cabin { column_count, column_of, is_on_left, row_count, row_of, seat_count }
import ../rules/clock
import ../rules/painting { Group, Painting, group_count }
import ../rules/patterns { Pattern }
import ../rules/strategy { Strategy }
import ../state/plans
import ../state/results

pub view PlanList() {
  <section class="plans" aria-label="Plans">
    <header><h2>"Plans"</h2><NewPlanMenu/></header>
    <ul>
      for plan in plans.all {
        <li>
          <button
            class="plain plan"
            aria-label="Open {plan.name}"
            aria-current={plan.id == plans.open_plan.id}
            on.click={plans.open(plan.id)}
          >
            <Thumbnail painting={plan.strategy.painting}/>
            <span class="plan-name">{plan.name}</span>
            <Times plan_id={plan.id}/>
          </button>
        </li>
      }
    </ul>
  </section>
}

view Times(plan_id: Int) {
  study = results.comparison.studies.get(plan_id) else return

  <small class="plan-time" class.stale={results.is_stale}>
    <b>{clock.time(study.typical_ticks())}</b>
    " · slow {clock.time(study.slow_ticks())}"
  </small>
}

view NewPlanMenu() {
  <menus.Menu class="small" disabled={plans.is_full}>
    view label() { <Icon name={icons.plus}/>"New plan" }
    for pattern in Pattern.all {
      <menus.MenuItem on.click={plans.add(pattern.title, Strategy.only(pattern.painting()))}>
        <Thumbnail painting={pattern.painting()}/>
        <span class="pattern">{pattern.title}<small class="muted">{pattern.summary}</small></span>
      </menus.MenuItem>
    }
  </menus.Menu>
}

pub view Thumbnail(painting: Painting) {
  <svg class="thumbnail" viewBox="0 0 {row_count * 2} {column_count * 3 + 2}" aria-hidden="true">
    for group in 1..=group_count { <path class="group-{group}" d={squares(painting, group)}/> }
  </svg>
}

// One path for a whole group is much lighter than a shape for each seat.
fn squares(painting: Painting, group: Group) -> Text {
  var path = ""
  for seat in 0..seat_count {
    if painting.group_of(seat) != group { continue }
    y = 3 * (column_count - 1 - column_of(seat)) + (if is_on_left(seat) { 2 } else { 0 })
    path.add("M{2 * row_of(seat)} {y}h2v3h-2z")
  }

  path
}
