// What painting does, and the stroke that's under way. A stroke is saved only when it's let go.
import ../rules/cabin { Seat }
import ../rules/painting { Group }
import ../rules/stroke { Stroke, Tool }
import ./plans

pub var group: Group = 1
pub var tool = Tool.block
pub var is_mirrored = false

data Drag { pointer: Int, plan_id: Int, stroke: Stroke }

var drag: Drag? = none

// The open plan as it would be if the stroke ended now.
pub live painting = if @drag is some(drag) and drag.plan_id == plans.open_plan.id {
  plans.open_plan.strategy.painting.painted(drag.stroke.seats(@is_mirrored), @group)
} else {
  plans.open_plan.strategy.painting
}

pub fn choose_group(chosen: Group) { @group = chosen }
pub fn choose_tool(chosen: Tool) { @tool = chosen }
pub fn toggle_mirror() { @is_mirrored = not @is_mirrored }

pub fn dab(seat: Seat) {
  plans.revise(plans.open_plan.id, :paint(Stroke(@tool, seat).seats(@is_mirrored), @group))
}

pub fn press(pointer: Int, seat: Seat) {
  // A second finger doesn't take the stroke over.
  if @drag is some(drag) and drag.pointer != pointer { return }
  @drag = Drag { pointer, plan_id: plans.open_plan.id, stroke: Stroke(@tool, seat) }
}

pub fn move(pointer: Int, seat: Seat) {
  if edit @drag is some(drag) and drag.pointer == pointer { drag.stroke.move_to(seat) }
}

pub fn release(pointer: Int) {
  if @drag is some(drag) and drag.pointer == pointer {
    plans.revise(drag.plan_id, :paint(drag.stroke.seats(@is_mirrored), @group))
    cancel()
  }
}

pub fn cancel() { @drag = none }
