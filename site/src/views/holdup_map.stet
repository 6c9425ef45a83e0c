// The cabin shaded by who held up the others, and what the lost time went on.
import ../rules/cabin { Seat, seat_count, seat_name }
import ../rules/holdups { Cause }
import ../rules/shading { Measure }
import ../rules/study { Study }
import ../state/results
import ../state/screen
import ./aircraft { Aircraft, SeatShape }
import ./layout

var measure = Measure.people

pub view HoldupMap() {
  <section class="panel" aria-label="Hold-ups">
    <header>
      <h2>"Hold-ups"</h2>
      <div class="segmented" role="group" aria-label="Shade by">
        for choice in Measure.all {
          <button aria-pressed={choice == @measure} on.click={@measure = choice}>
            {choice.title}
          </button>
        }
      </div>
      <p class="muted">{@measure.explanation}</p>
    </header>
    <div class.stale={results.is_stale}>
      if results.open_study is some(study) {
        <ShadedSeats study={study}/>
        <footer><WorstSeats study={study}/><Causes study={study}/></footer>
      } else {
        <Aircraft role="img" aria-label="The flights are still being boarded">
          for seat in 0..seat_count { <SeatShape seat={seat} class="shade-0"/> }
        </Aircraft>
      }
    </div>
  </section>
}

view ShadedSeats(study: Study) {
  live shades = @measure.shades(study.costs)

  // On a quiet flight, whole numbers would nearly all be 0.
  live is_quiet = study.costs.all(cost => @measure.per_flight(cost, study.trial.flights) < 5.0)

  // The Tab key stops at just this seat, and the arrows move it.
  var cursor: Seat = 0

  fn press_key(key: KeyEvent) {
    @cursor = layout.seat_toward(key.key, @cursor, screen.is_upright) else return
    Window.focus("holdup-{@cursor}")
    key.prevent_default()
  }

  <Aircraft id="holdups" role="group" aria-label="Seats shaded by {@measure.title}">
    for seat in 0..seat_count {
      details = describe(study, seat)
      <SeatShape
        seat={seat}
        label={average(study, seat, @measure).to_fixed(if @is_quiet { 1 } else { 0 })}
        id="holdup-{seat}"
        class="shade-{@shades[seat]}"
        role="img"
        aria-label={details}
        data-tip={details}
        tabindex={if seat == @cursor { 0 } else { -1 }}
        on.keydown={press_key(event)}
        on.focus={@cursor = seat}
      />
    }
  </Aircraft>
}

fn average(study: Study, seat: Seat, of: Measure) -> F64 {
  of.per_flight(study.costs[seat], study.trial.flights)
}

fn amount(study: Study, seat: Seat, of: Measure) -> Text {
  "{average(study, seat, of).to_fixed(1)} {if of == :people { "people" } else { "s" }}"
}

fn describe(study: Study, seat: Seat) -> Text {
  "{seat_name(seat)} holds up {amount(study, seat, :people)}. "
    + "They lose {amount(study, seat, :blocking)} to aisle blocking "
    + "and {amount(study, seat, :shuffles)} to seat shuffles."
}

view WorstSeats(study: Study) {
  live worst = @measure.worst_seats(study.costs)

  <div>
    <h3>"Worst seats"</h3>
    if @worst.is_empty() {
      <p class="muted">"Nobody was held up in this way."</p>
    } else {
      <ol class="worst">
        for seat in @worst {
          <li><b>{seat_name(seat)}</b>" {amount(study, seat, @measure)}"</li>
        }
      </ol>
    }
  </div>
}

view Causes(study: Study) {
  live total = Cause.all.sum(cause => study.ticks_lost_to(cause))

  <div class="causes">
    <h3>"Minutes lost on an average flight, by all passengers together"</h3>
    <div class="bar" aria-hidden="true">
      for cause in Cause.all {
        share = 100.0 * F64(study.ticks_lost_to(cause)) / F64(max(@total, 1))
        <span class="task-{cause.name}" style.width="{share.round_to(1)}%"></span>
      }
    </div>
    <ul class="key">
      for cause in Cause.all {
        <li class="task-{cause.name}">
          "{cause.title} "
          <b>{study.minutes_lost_per_flight(cause).to_fixed(1)}</b>
        </li>
      }
    </ul>
  </div>
}
