// The plans, which are kept in the browser.
import storage
import ../rules/workspace { Workspace }

live saved = storage.slot("workspace", Workspace())

pub live all = @saved.value.plans
pub live open_plan = @saved.value.open_plan()

pub fn open(id: Int) { @saved.change(it => it.open(id)) }
