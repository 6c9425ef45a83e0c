// The settings for the made-up passengers.
import ../rules/load { Crowd, Percent, max_tagging_seconds, passenger_count }
import ../rules/study { FlightCount }
import ../state/results

const flight_counts: List<FlightCount> = [20, 100, 500]

pub view CrowdForm() {
  live crowd = results.trial.crowd

  <section class="crowd" aria-label="Passengers">
    <header>
      <h2>"Passengers"</h2>
      <p class="muted">
        "Each flight has {passenger_count(@crowd)} made-up people, the same for every plan."
      </p>
    </header>
    <Slider
      label="Seats sold"
      least={10}
      percent={@crowd.seats_sold}
      on.slide={results.set_crowd(Crowd { ..@crowd, seats_sold: value })}
    />
    <Slider
      label="Bring a bag"
      percent={@crowd.with_bags}
      on.slide={results.set_crowd(Crowd { ..@crowd, with_bags: value })}
    />
    <Slider
      label="Travel as a family"
      percent={@crowd.in_families}
      on.slide={results.set_crowd(Crowd { ..@crowd, in_families: value })}
    />
    <label>
      <span>"Tagging a bag"<b>"{results.trial.tagging} s"</b></span>
      <input
        type="range"
        aria-label="Tagging a bag"
        aria-valuetext={results.trial.tagging.with_noun("second", "seconds")}
        min="0"
        max={max_tagging_seconds}
        value={results.trial.tagging}
        on.input={results.set_tagging(value)}
      />
    </label>
    <div class="flights">
      <span>"Flights"</span>
      <div class="segmented" role="group" aria-label="Flights">
        for count in flight_counts {
          <button
            class="small"
            aria-label="{count} flights"
            aria-pressed={count == results.trial.flights}
            on.click={results.set_flights(count)}
          >
            "{count}"
          </button>
        }
      </div>
    </div>
  </section>
}

view Slider(label: Str, percent: Percent, least: Percent = 0, on.slide: Percent) {
  <label>
    <span>{label}<b>"{percent}%"</b></span>
    <input
      type="range"
      aria-label={label}
      min={least}
      max="100"
      step="5"
      value={percent}
      on.input={on.slide(value)}
    />
  </label>
}
