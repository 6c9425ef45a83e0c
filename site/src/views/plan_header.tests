import test_tabs { BrowserTab, css, open_tab }
import ../testing/page { add_plan, groups_shown, plan_names, set_name }

with test_tabs

test "a new plan starts from a pattern, and is opened" {
  tab = open_tab("/")
  add_plan(tab, "Front to back")
  expect tab.value("Plan name") == "Front to back" and plan_names(tab).size == 5
  expect groups_shown(tab, "1A 30A") == "16"
}

test "copies are numbered, and stop at eight plans" {
  tab = open_tab("/")
  for _ in 0..4 {
    tab.click("Open Outside in")
    tab.click("Duplicate plan")
  }

  expect plan_names(tab)[4..] == ["Outside in 2", "Outside in 3", "Outside in 4", "Outside in 5"]
  expect groups_shown(tab, "1A 1C") == "13"
  expect tab.is_disabled("Duplicate plan") and tab.is_disabled("New plan")
}

test "a plan can be renamed, but not to nothing or to another's name" {
  tab = open_tab("/")
  set_name(tab, "  Gate 12 ")
  expect plan_names(tab)[0] == "Gate 12" and tab.value("Plan name") == "Gate 12"
  set_name(tab, " ")
  expect plan_names(tab)[0] == "Gate 12" and tab.value("Plan name") == "Gate 12"
  set_name(tab, "One group")
  expect plan_names(tab)[0] == "One group 2"
  tab.click("Undo")
  expect tab.value("Plan name") == "Gate 12"
}

test "the name's field keeps the focus after Enter" {
  tab = open_tab("/")
  set_name(tab, "Gate 12")
  expect tab.is_focused("Plan name")
}

test "a half-typed name stays with its own plan when another is opened" {
  tab = open_tab("/")
  tab.type("Plan name", "Tail first")
  tab.click("Open One group")
  expect plan_names(tab) == ["Tail first", "Outside in", "Reverse pyramid", "One group"]
  expect tab.value("Plan name") == "One group"
}

test "a name that was typed, with no Enter, is still there after a reload" {
  tab = open_tab("/")
  tab.type("Plan name", "Tail first")
  tab.reload()
  expect plan_names(tab)[0] == "Tail first"

  set_name(tab, "Gate 12")
  tab.type("Plan name", "Tail first")
  tab.reload()
  expect plan_names(tab)[0] == "Tail first"
}

type WayOut = enter | tab_key | duplicate | hide | close | follow_link

// A phone may discard a hidden tab without another word.
test "a typed name is saved, however the field or the page is left" {
  tab = open_tab("/")
  tab.type("Plan name", "Tail first")
  match each(WayOut.all) {
    :enter => tab.press("enter")
    :tab_key => tab.press("tab")
    :duplicate => tab.click("Duplicate plan")
    :hide => tab.hide()
    :close => tab.close()
    :follow_link => tab.visit("/?groups={"2".repeat(180)}")
  }

  expect plan_names(open_tab("/"))[0] == "Tail first"
}

test "a deleted plan can be brought back, and the last one can't be deleted" {
  tab = open_tab("/")
  tab.click("Open One group")
  for _ in 0..3 { tab.click("Delete plan") }
  expect plan_names(tab) == ["Back to front"] and tab.is_disabled("Delete plan")
  tab.click("Undo")
  expect plan_names(tab) == ["Back to front", "Outside in"]
}

test "a double click deletes just one plan" {
  tab = open_tab("/")
  tab.double_click("Delete plan")
  expect plan_names(tab) == ["Outside in", "Reverse pyramid", "One group"]
}
