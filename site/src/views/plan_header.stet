// The open plan's name, and what can be done with the plan as a whole.
import icons { Icon }
import widgets/toasts
import ../rules/workspace { Plan, max_name_length }
import ../state/links
import ../state/plans
import ./draft_field { DraftField }

pub view PlanHeader() {
  <header class="plan-header">
    <NameField key={plans.open_plan.id} plan={plans.open_plan}/>
    <div class="actions">
      <IconButton label="Undo" disabled={not plans.can_undo} on.click={plans.undo_change()}>
        <Icon name={icons.undo_2}/>
      </IconButton>
      <IconButton label="Redo" disabled={not plans.can_redo} on.click={plans.redo_change()}>
        <Icon name={icons.redo_2}/>
      </IconButton>
      <IconButton label="Copy a link to this plan" on.click={links.copy_link(plans.open_plan)}>
        <Icon name={icons.link}/>
      </IconButton>
      <IconButton label="Duplicate plan" disabled={plans.is_full} on.click={duplicate()}>
        <Icon name={icons.copy_plus}/>
      </IconButton>
      <IconButton label="Delete plan" disabled={plans.all.size == 1} on.click={delete(event)}>
        <Icon name={icons.trash_2}/>
      </IconButton>
    </div>
  </header>
}

fn duplicate() {
  plan = copy plans.open_plan
  plans.add(plan.name, plan.strategy)
}

fn delete(click: PointerEvent) {
  // The second click of a double click would take the next plan too.
  if click.click_count > 1 { return }
  toasts.show("Deleted “{plans.open_plan.name}”. Undo brings it back.")
  plans.remove(plans.open_plan.id)
}

view NameField(plan: Plan) {
  // Saving an unchanged name could undo a rename that this tab hasn't heard of.
  fn save(name: Str) {
    if name != plan.name { plans.rename(plan.id, name) }
  }

  <DraftField
    class="name"
    aria-label="Plan name"
    maxlength={max_name_length}
    saved={plan.name}
    gives_way={true}
    on.save={save(value)}
  />
}

view IconButton(label: Str, children: view(), ...button) {
  <button class="ghost icon" aria-label={label} data-tip={label} ...>children()</button>
}
