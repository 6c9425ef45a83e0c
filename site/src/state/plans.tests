import json
import test_tabs { BrowserTab, open_tab }
import ../views/painter { at_seat }
import ../views/plan_header { plan_names }

with test_tabs

fn stored(tab: BrowserTab) -> Workspace {
  text = tab.stored(:local, "workspace") else return Workspace()
  json.decode<Workspace>(text) catch _ { panic("the saved plans can't be read") }
}

// A tab that's frozen, or that was left and is then gone back to, doesn't hear of a save.
fn rename_in_another_tab(tab: BrowserTab, is_heard: Bool) {
  var theirs = stored(tab)
  theirs.rename(4, "Theirs")
  tab.store(:local, "workspace", json.encode(theirs), is_heard: is_heard)
}

test "Undo keeps what another tab saved while this one was asleep" {
  tab = open_tab("/")
  tab.press_in(at_seat("1A"), "enter")
  rename_in_another_tab(tab, false)
  tab.click("Undo")
  expect plan_names(tab)[3] == "Theirs" and tab.is_disabled("Undo") and tab.is_disabled("Redo")
}
