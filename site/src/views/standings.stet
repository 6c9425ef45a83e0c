// The table that compares the plans.
import browser
import fields
import icons { Icon }
import extra/data_table
import ../rules/clock
import ../rules/report
import ../rules/spread { Scale }
import ../rules/study { Study }
import ../rules/workspace { Plan }
import ../state/plans
import ../state/results
import ./plan_list { Thumbnail }

// The times are in ticks. `wins` is none for the open plan, which the others are measured against.
data Standing {
  id: Int,
  name: Text,
  typical: Int,
  slow: Int,
  wins: Int?,
  bags_checked: F64,
  bags_with_no_bin: F64,
}

Standing is fields.Fields

live standings = plans.all.filter_map(standing_of)
live scale = Scale.around(results.comparison.all_ticks())

fn standing_of(plan: Plan) -> Standing? {
  study = try results.comparison.studies.get(plan.id)
  is_open = plan.id == plans.open_plan.id
  Standing {
    id: plan.id,
    name: plan.name,
    typical: study.typical_ticks(),
    slow: study.slow_ticks(),
    wins: if is_open { none } else { results.open_study.map(open => study.wins_over(open)) },
    bags_checked: study.bags_checked_per_flight(),
    bags_with_no_bin: study.bags_with_no_bin_per_flight(),
  }
}

const columns: List<data_table.Column> = [
  data_table.column("name", "Plan"),
  data_table.column("typical", "Typical", numeric: true),
  data_table.column("slow", "Slow", numeric: true),
  data_table.column("wins", "Beats open plan", numeric: true),
  data_table.column("bags_checked", "Bags checked", numeric: true),
  data_table.column("bags_with_no_bin", "Bags with no bin", numeric: true),
  data_table.column(
    "spread",
    "Every flight",
    sortable: false,
    cell_class: "spread-cell",
    has_data: false,
  ),
]

pub view Standings() {
  live table = data_table.table(@standings, it => "{it.id}", columns, default_sort: "typical")

  <section class="panel standings" aria-label="Comparison">
    <header>
      <h2>"Plans compared"</h2>
      <p class="muted" class.stale={results.is_stale}>
        "On the same {results.comparison.trial.flights} flights. Half are seated by the typical time, and nine in ten by the slow one."
      </p>
      <button class="ghost small download" disabled={results.is_stale} on.click={download()}>
        <Icon name={icons.download}/>"Download CSV"
      </button>
    </header>
    <data_table.Table
      table={@table}
      label="Plans compared"
      empty="Boarding the flights…"
      class.stale={results.is_stale}
    >
      view cell(standing, field) { <Cell standing={standing} field={field}/> }
    </data_table.Table>
  </section>
}

fn download() {
  Files.download(File([report.times_as_csv(results.comparison, plans.all)], "boarding-times.csv"))
}

view Cell(standing: Standing, field: Str) {
  plan = plans.all.first_where(it => it.id == standing.id) else return
  study = results.comparison.studies.get(standing.id) else return

  match field {
    "name" => <span class="named"><Thumbnail painting={plan.strategy.painting}/>{plan.name}</span>
    "typical" => <b>{clock.time(standing.typical)}</b>
    "slow" => "{clock.time(standing.slow)}"
    "wins" => if standing.wins is some(wins) {
      "{wins} of {study.trial.flights}"
    } else if plan.id == plans.open_plan.id {
      <span class="badge primary">"Open"</span>
    }
    "bags_checked" => "{standing.bags_checked.to_fixed(1)}"
    "bags_with_no_bin" => "{standing.bags_with_no_bin.to_fixed(1)}"
    else => <Spread study={study}/>
  }
}

// A histogram of the flights' times, with a line at the typical one and a dashed line at the slow.
view Spread(study: Study) {
  live fastest = clock.time(study.ticks.min() else 0)
  live slowest = clock.time(study.ticks.max() else 0)
  live typical = "{@scale.percent(study.typical_ticks()).to_fixed(1)}%"
  live slow = "{@scale.percent(study.slow_ticks()).to_fixed(1)}%"

  <svg
    class="spread"
    role="img"
    tabindex="0"
    aria-label="From {@fastest} to {@slowest}"
    data-tip="From {@fastest} to {@slowest}"
  >
    for (minute, percent) in @scale.marks() key minute {
      <line class="grid" x1="{percent}%" x2="{percent}%" y2="28"/>
      <text x="{percent}%" y="39">"{minute}:00"</text>
    }
    <svg viewBox="0 0 {spread.bar_count} 1" preserveAspectRatio="none" y="2" height="26">
      <path d={outline(@scale.bars(study.ticks))}/>
    </svg>
    <line class="typical" x1={@typical} x2={@typical} y2="28"/>
    <line class="slow" x1={@slow} x2={@slow} y2="28"/>
  </svg>
}

fn outline(bars: [Int]) -> Text {
  tallest = F64(bars.max() else 1)
  var path = ""
  for i, flights in bars {
    if flights > 0 {
      path.add("M{i} 1v-{(F64(flights) / tallest).to_fixed(3)}h0.9V1z")
    }
  }

  path
}
