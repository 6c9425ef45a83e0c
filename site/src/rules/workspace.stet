// The plans that someone is working on.
import json { Json }
import ./cabin { Seat }
import ./painting { Group, Painting }
import ./patterns { Pattern }

pub const max_plans = 8

pub data Plan { key id: Int, name: Text, painting: Painting }
pub Plan is Json

// There's always an open plan.
pub type Workspace { pub readonly plans: List<Plan>, open_at: Size }
  claim @open_at < @plans.size <= max_plans
  // allow(slow-guard): there are at most eight plans.
  claim every later in 0..@plans.size {
    every earlier in 0..later { @plans[earlier].id < @plans[later].id }
  }

pub Workspace is Json

pub fn Workspace.new() -> Workspace {
  plans: List<Plan> = [
    plan_from(1, :back_to_front),
    plan_from(2, :outside_in),
    plan_from(3, :pyramid),
    plan_from(4, :one_group),
  ]
  Workspace { plans, open_at: 0 }
}

fn plan_from(id: Int, pattern: Pattern) -> Plan {
  Plan { id, name: pattern.title, painting: pattern.painting() }
}

pub fn Workspace.open_plan(self) -> Plan { @plans[@open_at] }

pub fn Workspace.open(edit self, id: Int) {
  @open_at = @plans.find_where(plan => plan.id == id) else return
}

pub fn Workspace.paint(edit self, id: Int, seats: [Seat], group: Group) {
  at = @plans.find_where(plan => plan.id == id) else return
  @plans[at].painting = @plans[at].painting.painted(seats, group)
}
