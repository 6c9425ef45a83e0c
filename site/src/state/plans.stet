// The plans, which are kept in the browser, and the history of changes to them.
import storage
import extra/undo
import widgets/toasts
import ../rules/strategy { Revision, Strategy }
import ../rules/workspace { Plan, Workspace }

// It forgets no step, since Undo is the only way to get a deleted plan back.
var history = undo.History<Workspace>.new(max_steps: Size.largest())

// The plans as this tab last saved them. Undoing past another tab's change would erase it, so the
// history is used only on plans that are still these.
var last_saved: List<Plan> = []

live saved = storage.slot("workspace", Workspace())

pub live all = @saved.value.plans
pub live open_plan = @saved.value.open_plan()
pub live is_full = @saved.value.is_full()
pub live can_undo = @history.can_undo() and @all == @last_saved
pub live can_redo = @history.can_redo() and @all == @last_saved

task report_unreadable {
  run while @saved.is_unreadable

  advice = "These are the ones that the page starts with."
  toasts.show("Your saved plans couldn't be read. {advice}", kind: :error, duration: 0s)
}

pub fn open(id: Int) { @saved.change(it => it.open(id)) }

pub fn add(name: Str, strategy: Strategy) { change(it => it.add(name, strategy)) }
pub fn rename(id: Int, name: Str) { change(it => it.rename(id, name)) }
pub fn revise(id: Int, revision: Revision) { change(it => it.revise(id, revision)) }
pub fn remove(id: Int) { change(it => it.remove(id)) }

// Makes a change that can be undone. One that changes nothing isn't a step.
fn change(make_change: pure fn(edit Workspace)) {
  before = @saved.change(it => {
    found = copy it
    make_change(edit it)
    found
  })

  if before.plans != @last_saved { @history.clear() }
  if @saved.value != before { @history.record(before) }
  @last_saved = @all
}

pub fn undo_change() {
  var workspace = copy @saved.value
  if @history.undo(edit workspace) { restore(workspace) }
}

pub fn redo_change() {
  var workspace = copy @saved.value
  if @history.redo(edit workspace) { restore(workspace) }
}

// This looks at what's saved now, since a tab that was asleep hasn't heard of others' changes.
fn restore(version: Workspace) {
  expected = copy @last_saved
  is_restored = @saved.change(it => {
    if it.plans != expected { return false }
    it = copy version
    if version.plans.first_where(plan => not expected.has(plan)) is some(changed) {
      it.open(changed.id)
    }

    true
  })

  if not is_restored { @history.clear() }
  @last_saved = @all
}
