// What becomes of typing that hasn't been saved yet, in a plan's name and in its bag limit.
import json
import test_tabs { open_tab }
import ../rules/workspace { Workspace }
import ../testing/page { plan_names, set_limit, set_name }

with test_tabs

test "a typed name and limit are each a step of their own, and both go into a copy" {
  tab = open_tab("/")
  tab.click("Open One group")
  tab.type("Plan name", "  Gate 12 ")
  tab.type("Bag limit", "80")
  tab.click("Duplicate plan")
  expect plan_names(tab)[3..] == ["Gate 12", "Gate 12 2"] and tab.value("Bag limit") == "80"

  tab.click("Undo")
  expect plan_names(tab)[3..] == ["Gate 12"] and tab.value("Bag limit") == "80"
  tab.click("Undo")
  expect tab.value("Plan name") == "Gate 12" and tab.value("Bag limit") == ""
  tab.click("Undo")
  expect tab.value("Plan name") == "One group" and tab.is_disabled("Undo")
}

test "another tab's change replaces a name that's being typed, but not a limit" {
  (first, second) = (open_tab("/"), open_tab("/"))
  first.type("Plan name", "Mine")
  set_name(second, "Theirs")
  expect first.value("Plan name") == "Theirs"

  first.type("Bag limit", "80")
  set_limit(second, "50")
  expect first.value("Bag limit") == "80" and second.value("Bag limit") == "50"
  first.press("enter")
  expect first.value("Bag limit") == "80" and second.value("Bag limit") == "80"
  expect plan_names(second)[0] == "Theirs"
}

test "a name that's being typed outlasts another tab's change to the rest of its plan" {
  (first, second) = (open_tab("/"), open_tab("/"))
  first.type("Plan name", "Mine")
  set_limit(second, "50")
  expect first.value("Plan name") == "Mine" and first.value("Bag limit") == "50"
}

test "a field that's typed in and put back as it was goes on following its plan" {
  (first, second) = (open_tab("/"), open_tab("/"))
  (field, saved) = each(("Plan name", "Back to front"), ("Bag limit", ""))
  for text in ["12", saved] { first.type(field, text) }
  first.press("tab")
  second.type(field, "50")
  second.press("enter")
  expect first.value(field) == "50"
}

test "a name that's typed in and put back as it was isn't saved over one that this tab missed" {
  tab = open_tab("/")
  for text in ["Mine", "Back to front"] { tab.type("Plan name", text) }
  var theirs = Workspace()
  theirs.rename(1, "Theirs")
  tab.store(:local, "workspace", json.encode(theirs), is_heard: false)
  tab.hide()
  expect plan_names(open_tab("/"))[0] == "Theirs"
}
