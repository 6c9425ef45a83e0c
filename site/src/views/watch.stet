// Chooses a flight to watch the open plan board, and a plan to race it against.
import icons { Icon }
import ../rules/study { Study }
import ../rules/workspace { Plan }
import ../state/plans
import ../state/results
import ./player { Entrant, Player }

type FlightChoice = typical | slow | numbered(Int)

var flight_choice = FlightChoice.typical

// Until a rival is chosen, or if it's no longer a rival, the best of the other plans is raced.
var chosen_rival: Int? = none
var is_racing = true

live others = plans.all.filter(plan => plan.id != plans.open_plan.id)

live rival: Plan? = if @is_racing {
  @others.first_where(plan => plan.id == @chosen_rival) else best_rival()
} else {
  none
}

live entrants: List<Entrant> =
  [some(plans.open_plan), @rival].filter_map(plan => entrant_for(try plan))

fn best_rival() -> Plan? {
  results.comparison.best_rival(plans.open_plan.id, plans.all).map(((plan, _)) => plan)
}

fn entrant_for(plan: Plan) -> Entrant? {
  Entrant { plan_id: plan.id, name: plan.name, study: try results.comparison.studies.get(plan.id) }
}

fn choose_rival(option: Str) {
  @chosen_rival = option.to_int()
  @is_racing = @chosen_rival is not none
}

fn flight_in(study: Study) -> Int {
  match @flight_choice {
    :typical => study.flight_taking(study.typical_ticks())
    :slow => study.flight_taking(study.slow_ticks())
    :numbered(number) => min(number, study.trial.flights)
  }
}

pub view Watch() {
  <section class="panel" class.stale={results.is_stale} aria-label="A boarding">
    if results.open_study is some(study) {
      <header>
        <FlightPicker flight={flight_in(study)} flights={study.trial.flights}/><RivalPicker/>
      </header>
      <Player entrants={@entrants} flight={flight_in(study)}/>
    } else {
      <p class="empty">"Boarding the flights…"</p>
    }
  </section>
}

view FlightPicker(flight: Int, flights: Int) {
  <div class="segmented" role="group" aria-label="Flight to watch">
    <button aria-pressed={@flight_choice == :typical} on.click={@flight_choice = :typical}>
      "Typical flight"
    </button>
    <button aria-pressed={@flight_choice == :slow} on.click={@flight_choice = :slow}>
      "Slow flight"
    </button>
  </div>
  <div class="stepper">
    <button
      class="ghost icon"
      aria-label="Previous flight"
      disabled={flight == 1}
      on.click={@flight_choice = :numbered(flight - 1)}
    >
      <Icon name={icons.chevron_left}/>
    </button>
    <span>"Flight {flight} of {flights}"</span>
    <button
      class="ghost icon"
      aria-label="Next flight"
      disabled={flight == flights}
      on.click={@flight_choice = :numbered(flight + 1)}
    >
      <Icon name={icons.chevron_right}/>
    </button>
  </div>
}

view RivalPicker() {
  live selected: Text = if @rival is some(plan) { "{plan.id}" } else { "nobody" }

  <label class="rival">
    "Race the same passengers with"
    <select value={@selected} on.change={choose_rival(value)}>
      for plan in @others { <option value="{plan.id}">{plan.name}</option> }
      <option value="nobody">"No other plan"</option>
    </select>
  </label>
}
