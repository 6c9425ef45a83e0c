// The cabin that's painted on, and its tools.
import icons { Icon }
import ../rules/cabin { Seat, row_count, seat_count, seat_name }
import ../rules/painting { group_count }
import ../rules/stroke { Tool }
import ../state/brush
import ../state/plans
import ../state/screen
import ./aircraft { Aircraft, SeatShape }
import ./bag_rule_form { BagRuleForm }
import ./layout

pub view Painter() {
  <section class="panel" aria-label="Boarding groups">
    <header>
      <Swatches/>
      <p class="muted">
        "Pick a group, then drag over seats. Group 1 boards first."
        <span class="touch-hint">" Begin a drag sideways, or it scrolls."</span>
      </p>
      <Tools/>
    </header>
    <Seats/>
    <footer>
      <RowSwitch/>
      <BagRuleForm key={plans.open_plan.id} plan={plans.open_plan}/>
    </footer>
  </section>
}

view RowSwitch() {
  <label>
    <input
      type="checkbox"
      role="switch"
      data-tip="Each group boards from row {row_count} to row 1"
      checked={plans.open_plan.strategy.is_by_row}
      on.change={plans.revise(plans.open_plan.id, :by_row(checked))}
    />
    "Line up by row"
  </label>
}

view Swatches() {
  <div class="swatches" role="group" aria-label="Group to paint with">
    for group in 1..=group_count {
      seats = brush.painting.seats_in(group)
      is_marked = plans.open_plan.strategy.bag_rule.is_marked(group)
      <button
        class="plain swatch group-{group}"
        aria-label="Group {group}"
        aria-pressed={group == brush.group}
        data-tip="Group {group} has {seats.with_noun("seat", "seats")}{if is_marked { ", and checks its bags" } else { "" }}"
        data-tip-keys="{group}"
        on.click={brush.choose_group(group)}
      >
        <b>"{group}"</b>
        <small>"{seats}"</small>
        if is_marked { <span class="mark"><Icon name={icons.tag}/></span> }
      </button>
    }
  </div>
}

view Tools() {
  <div class="tools">
    <div class="segmented" role="group" aria-label="Tool">
      for tool in Tool.all {
        <button aria-pressed={tool == brush.tool} on.click={brush.choose_tool(tool)}>
          {tool.title}
        </button>
      }
    </div>
    <label>
      <input
        type="checkbox"
        role="switch"
        data-tip="Paint both sides of the aisle at once"
        checked={brush.is_mirrored}
        on.change={brush.toggle_mirror()}
      />
      "Mirror"
    </label>
  </div>
}

view Seats() {
  // The Tab key stops at just this seat, and the arrows move it.
  var cursor: Seat = 0

  // The end of a drag isn't heard while the cabin is away.
  task drop_old_stroke { brush.cancel() }

  fn press_key(key: KeyEvent) {
    if key.key is "Enter" | " " {
      brush.dab(@cursor)
    } else {
      @cursor = layout.seat_toward(key.key, @cursor, screen.is_upright) else return
      Window.focus("seat-{@cursor}")
      if key.shift { brush.dab(@cursor) }
    }

    key.prevent_default()
  }

  <Aircraft
    id="painter"
    role="group"
    aria-label="Seats to paint"
    on.pointermove={brush.move(event.id, layout.seat_nearest(event, screen.is_upright))}
    on.pointerup={brush.release(event.id)}
    on.pointercancel={brush.cancel()}
  >
    for seat in 0..seat_count {
      group = brush.painting.group_of(seat)

      // The empty `on.pointermove` has a seat follow the pointer outside the drawing. A screen
      // reader's click comes with no press before it.
      <SeatShape
        seat={seat}
        label="{group}"
        id="seat-{seat}"
        class="group-{group}"
        role="button"
        aria-label="{seat_name(seat)}, group {group}"
        tabindex={if seat == @cursor { 0 } else { -1 }}
        on.keydown={press_key(event)}
        on.focus={@cursor = seat}
        on.pointerdown={if event.button == 0 { brush.press(event.id, seat) }}
        on.pointermove={}
        on.click={if event.click_count == 0 { brush.dab(seat) }}
      />
    }
  </Aircraft>
}
