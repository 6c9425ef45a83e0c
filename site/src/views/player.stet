// Plays one flight with each of the given plans, on one clock.
import icons { Icon }
import ../rules/clock
import ../rules/holdups { Cause }
import ../rules/load { ticks_per_second }
import ../rules/replay { Replay }
import ../rules/study { Study }
import ./lane { Lane }

const speeds: List<Int> = [5, 20, 60]

// How many times faster than life it plays.
var speed = 20

pub data Entrant { key plan_id: Int, name: Text, study: Study }

pub view Player(entrants: List<Entrant>, flight: Int) {
  live replays = entrants.map(entrant => Replay(entrant.study, flight))
  live last_tick = @replays.map(replay => replay.last_tick()).max() else 0

  // In ticks, with the fraction of one that the last frame left over.
  var position = 0.0
  var is_playing = true
  live tick: Size = @position.to_int_clamped(0, @last_tick)

  task start_over {
    restart on entrants, flight

    @position = 0.0
    @is_playing = true
  }

  task play {
    run while @is_playing

    var last_frame = await Window.next_frame()
    while @tick < @last_tick {
      now = await Window.next_frame()

      // A hidden tab gets no frames, so a long gap counts as a short one.
      @position += min(now - last_frame, 250.0) / 1000.0 * F64(@speed * ticks_per_second)
      last_frame = now
    }

    @is_playing = false
  }

  fn toggle() {
    if not @is_playing and @tick == @last_tick { @position = 0.0 }
    @is_playing = not @is_playing
  }

  fn seek(to: Int) {
    @is_playing = false
    @position = F64(to)
  }

  <div class="transport">
    <button class="primary" on.click={toggle()}>
      if @is_playing {
        <Icon name={icons.pause}/>"Pause"
      } else if @tick == @last_tick {
        <Icon name={icons.rotate_ccw}/>"Replay"
      } else {
        <Icon name={icons.play}/>"Play"
      }
    </button>
    <span class="clock" role="timer">{clock.time(@tick)}</span>
    <input
      type="range"
      aria-label="Time"
      aria-valuetext={clock.time(@tick)}
      min="0"
      max={@last_tick}
      value={@tick}
      on.input={seek(value)}
    />
    <Speeds/>
  </div>
  <div class="lanes" style.--stride="{max(1500 / @speed, 50)}ms">
    for i, entrant in entrants {
      <Lane
        name={entrant.name}
        painting={entrant.study.strategy.painting}
        replay={@replays[i]}
        tick={@tick}
      />
    }
  </div>
  <Key/>
}

view Speeds() {
  <div class="segmented" role="group" aria-label="Speed">
    for choice in speeds {
      <button aria-pressed={choice == @speed} on.click={@speed = choice}>"{choice}×"</button>
    }
  </div>
}

view Key() {
  <ul class="key">
    for cause in Cause.all { <li class="ring task-{cause.name}">{cause.title}</li> }
    <li class="task-waiting">"Held up"</li>
    <li class="full-bin">"Full bin"</li>
    <li class="family">"In a family, colored by the group it boards with"</li>
  </ul>
}
