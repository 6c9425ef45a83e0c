// The plans that someone is working on.
import json { Json }
import unicode
import ./bag_rule { BagRule }
import ./painting { Painting }
import ./patterns { Pattern }
import ./strategy { Revision, Strategy }

pub const max_plans = 8
pub const max_name_length = 40

pub data Plan { key id: Int, name: Text, strategy: Strategy }

// The form that a plan is saved in. The defaults are for plans that were saved without those parts.
data SavedPlan {
  id: Int,
  name: Text,
  painting: Painting,
  bag_rule: BagRule = BagRule {},
  is_by_row: Bool = false,
}

pub Plan is StandIn {
  fn stand_in(self) -> SavedPlan {
    Strategy { painting, bag_rule, is_by_row } = @strategy
    SavedPlan { id: @id, name: @name, painting, bag_rule, is_by_row }
  }

  fn from_stand_in(take saved: SavedPlan) -> Plan? {
    SavedPlan { id, name, painting, bag_rule, is_by_row } = take saved
    Plan { id, name, strategy: Strategy { painting, bag_rule, is_by_row } }
  }
}

// Nothing about a plan is lost on its way to its saved form and back.
pub proof fn saved_form_keeps_a_plan(plan: Plan) {
  claim Plan.from_stand_in(plan.stand_in()) == plan
}

// There's always an open plan.
pub type Workspace { pub readonly plans: List<Plan>, open_at: Size }
  claim @open_at < @plans.size <= max_plans
  // allow(slow-guard): there are at most eight plans.
  claim every later in 0..@plans.size {
    every earlier in 0..later { @plans[earlier].id < @plans[later].id }
  }

pub Workspace is Json

pub fn Workspace.new() -> Workspace {
  plans: List<Plan> = [
    plan_from(1, :back_to_front),
    plan_from(2, :outside_in),
    plan_from(3, :pyramid),
    plan_from(4, :one_group),
  ]
  Workspace { plans, open_at: 0 }
}

fn plan_from(id: Int, pattern: Pattern) -> Plan {
  Plan { id, name: pattern.title, strategy: Strategy.only(pattern.painting()) }
}

pub fn Workspace.open_plan(self) -> Plan { @plans[@open_at] }

pub fn Workspace.open(edit self, id: Int) {
  claim @plans == old @plans
  claim if @plans.any(plan => plan.id == id) { @open_plan().id == id }

  @open_at = @plans.find_where(plan => plan.id == id) else return
}

pub fn Workspace.revise(edit self, id: Int, revision: Revision) {
  // It revises just that plan's strategy, and changes nothing else.
  claim @open_at == old @open_at and @plans.size == old @plans.size
  claim every i, before in old @plans {
    revised = Plan { ..before, strategy: before.strategy.after(revision) }
    @plans[i] == if before.id == id { revised } else { before }
  }

  at = @plans.find_where(plan => plan.id == id) else return
  @plans[at].strategy.revise(revision)
}

pub fn Workspace.is_full(self) -> Bool { @plans.size == max_plans }

// Adds a plan and opens it, unless there's no room.
pub fn Workspace.add(edit self, name: Str, strategy: Strategy) {
  // No plan is lost or changed to make room.
  claim @plans.size == min(old @plans.size + 1, max_plans)
  claim every i, before in old @plans { @plans[i] == before }
  claim if old @plans.size < max_plans { @open_plan().strategy == strategy }

  if @is_full() { return }

  id = @plans[@plans.size - 1].id + 1
  free_name = @free_name(tidy(name) else "Untitled", id)
  @plans.push(Plan { id, name: free_name, strategy })
  @open_at = @plans.size - 1
}

pub fn Workspace.rename(edit self, id: Int, name: Str) {
  // It changes no strategy, and no other plan's name.
  claim @open_at == old @open_at and @plans.size == old @plans.size
  claim every i, before in old @plans {
    @plans[i] == if before.id == id { Plan { ..before, name: @plans[i].name } } else { before }
  }

  at = @plans.find_where(plan => plan.id == id) else return
  @plans[at].name = @free_name(tidy(name) else return, id)
}

// The last plan is never removed.
pub fn Workspace.remove(edit self, id: Int) {
  // Just that plan goes.
  claim every plan in old @plans { @plans.has(plan) == (plan.id != id or old @plans.size == 1) }

  // Removing another plan leaves the open one open.
  claim if (old self).open_plan().id != id { @open_plan() == (old self).open_plan() }

  at = @plans.find_where(plan => plan.id == id) else return
  if @plans.size == 1 { return }

  _ = @plans.remove(at)
  if at < @open_at or @open_at == @plans.size { @open_at -= 1 }
}

// Trims a name and cuts it to length. It's none if that leaves nothing.
fn tidy(name: Str) -> Text? {
  var kept = ""
  for char in unicode.trim(name).chars {
    if kept.char_count() == max_name_length { break }
    kept.push_char(char)
  }

  if kept.is_empty() { none } else { kept }
}

// Numbers a name if a plan other than `id` has it.
fn Workspace.free_name(self, wanted: Str, id: Int) -> Text {
  var name: Text = wanted, number = 1
  while @plans.any(plan => plan.id != id and plan.name == name) {
    number += 1
    name = "{wanted} {number}"
  }

  name
}
