import json
import random
import test_tabs { BrowserTab, css, open_tab }
import ../testing/page { at_seat, groups_shown, plan_names, set_limit, set_name, toggle_mark }

with test_tabs

fn stored(tab: BrowserTab) -> Workspace {
  text = tab.stored(:local, "workspace") else return Workspace()
  json.decode<Workspace>(text) catch _ { panic("the saved plans can't be read") }
}

// A tab that's frozen, or that was left and is then gone back to, doesn't hear of a save.
fn rename_in_another_tab(tab: BrowserTab, name: Str, is_heard: Bool) {
  var theirs = stored(tab)
  theirs.rename(4, name)
  tab.store(:local, "workspace", json.encode(theirs), is_heard: is_heard)
}

test "Undo keeps what another tab saved while this one was asleep" {
  tab = open_tab("/")
  tab.press_in(at_seat("1A"), "enter")
  rename_in_another_tab(tab, "Theirs", false)
  tab.click("Undo")
  expect plan_names(tab)[3] == "Theirs" and tab.is_disabled("Undo") and tab.is_disabled("Redo")
}

test "a tab that was asleep doesn't save its plan's old name as it wakes or closes" {
  tab = open_tab("/")
  tab.click("Open One group")
  tab.hide()
  rename_in_another_tab(tab, "Theirs", false)
  tab.show()
  tab.reload()
  expect plan_names(tab)[3] == "Theirs"
}

test "a stroke that follows a missed save can be undone, but nothing before it can" {
  tab = open_tab("/")
  tab.press_in(at_seat("1A"), "enter")
  rename_in_another_tab(tab, "Theirs", false)
  tab.press_in(at_seat("2A"), "enter")
  tab.click("Undo")
  expect groups_shown(tab, "1A 2A") == "16" and plan_names(tab)[3] == "Theirs"
  expect tab.is_disabled("Undo")
}

test "Undo and Redo work while the browser has no room to save" {
  tab = open_tab("/")
  tab.set_storage_full(true)
  for name in ["1A", "2A"] { tab.press_in(at_seat(name), "enter") }
  for button in ["Undo", "Undo", "Redo"] { tab.click(button) }
  expect groups_shown(tab, "1A 2A") == "16"
}

type Step = paint | duplicate | open | undo | redo

fn take_step(tab: BrowserTab, step: Step, seat: Int) {
  match step {
    :paint => tab.press_in(css("#seat-{seat}"), "enter")
    :duplicate => if tab.is_enabled("Duplicate plan") { tab.click("Duplicate plan") }
    :open => tab.click("Open Outside in")
    :undo => tab.press("ctrl+z")
    :redo => tab.press("ctrl+shift+z")
  }
}

test "whatever is done before or after another tab's change, that change is kept" {
  set_time_limit(2m)
  tab = open_tab("/")
  var rng = random.new(each(1, 2)), theirs = "One group"
  for turn in 0..100 {
    if rng.below(5) == 0 {
      theirs = "Theirs {turn}"
      rename_in_another_tab(tab, theirs, rng.below(4) == 0)
    }

    take_step(tab, Step.all[rng.below(Step.all.size)], turn)
    expect stored(tab).plans[3].name == theirs
  }
}

test "a deleted plan can be brought back after another tab has looked at a plan" {
  tab = open_tab("/")
  other = open_tab("/")
  tab.click("Delete plan")
  other.click("Open One group")
  expect tab.is_enabled("Undo")
  tab.click("Undo")
  expect plan_names(other) == ["Back to front", "Outside in", "Reverse pyramid", "One group"]
}

type Look = open | reload | follow_link | set_flights | paint_and_undo

test "while another tab leaves the plans as they were, every step here can be undone and redone" {
  tab = open_tab("/")
  other = open_tab("/")
  tab.press_in(at_seat("1A"), "enter")
  tab.click("Delete plan")
  changed = stored(tab).plans
  tab.click("Duplicate plan")
  copied = stored(tab).plans
  tab.click("Undo")

  match each(Look.all) {
    :open => other.click("Open One group")
    :reload => other.reload()
    :follow_link => other.visit("/?groups={"1".repeat(180)}")
    :set_flights => other.click("20 flights")
    :paint_and_undo => for key in ["6", "enter", "ctrl+z"] { other.press_in(at_seat("9A"), key) }
  }

  expect stored(tab).plans == changed
  tab.press("ctrl+shift+z")
  expect stored(tab).plans == copied
  for _ in 0..3 { tab.press("ctrl+z") }
  expect stored(tab).plans == Workspace().plans
}

test "Redo shows the plan that it paints" {
  tab = open_tab("/")
  tab.press_in(at_seat("1A"), "enter")
  for button in ["Open Outside in", "Undo", "Redo"] { tab.click(button) }
  expect tab.value("Plan name") == "Back to front" and groups_shown(tab, "1A 1B") == "16"
}

test "whichever plan a step repaints or brings back is then the open one" {
  set_time_limit(2m)
  tab = open_tab("/")
  var rng = random.new(3)
  for turn in 0..100 {
    before = stored(tab).plans
    take_step(tab, Step.all[rng.below(Step.all.size)], turn)
    after = stored(tab)
    expect after.plans.all(plan => before.has(plan) or plan == after.open_plan())
  }
}

test "a deleted plan comes back after 210 seats have been painted one at a time" {
  set_time_limit(2m)
  tab = open_tab("/")
  tab.click("Delete plan")
  tab.click("Open One group")
  for (group, seats) in [(2, 180), (3, 30)] {
    tab.click("Group {group}")
    for seat in 0..seats { tab.press_in(css("#seat-{seat}"), "enter") }
  }

  for _ in 0..211 { tab.press("ctrl+z") }
  expect stored(tab).plans == Workspace().plans and tab.is_disabled("Undo")

  for _ in 0..211 { tab.press("ctrl+shift+z") }
  expect plan_names(tab) == ["Outside in", "Reverse pyramid", "One group"]
  expect tab.value("Plan name") == "One group" and tab.is_disabled("Redo")
  expect tab.texts(css(".swatch small")) == ["0", "150", "30", "0", "0", "0"]
}

// Most steps paint a seat, which is the quickest to test.
fn change_something(tab: BrowserTab, edit rng: random.Rng) {
  match rng.below(40) {
    0 => tab.click(if plan_names(tab).size > 1 { "Delete plan" } else { "Duplicate plan" })
    1 => tab.click(if plan_names(tab).size < 4 { "Duplicate plan" } else { "Delete plan" })
    2 => tab.click("Line up by row")
    3 => toggle_mark(tab, rng.between(1, 6))
    4 => set_limit(tab, "{rng.below(121)}")
    5 => set_name(tab, "{rng.below(100)}")
    6..=9 => tab.press_in(css("#seat-0"), "{rng.between(1, 6)}")
    else => tab.press_in(css("#seat-{rng.below(180)}"), "enter")
  }
}

// That's more steps than the undo library keeps unless it's told otherwise.
test "Undo and Redo reach every one of 1,100 changes of every kind, in order" {
  set_time_limit(20m)
  tab = open_tab("/")
  var rng = random.new(1), versions: List<List<Plan>> = [Workspace().plans]
  while versions.size <= 1100 {
    change_something(tab, edit rng)
    now = stored(tab).plans
    if now != versions.last() { versions.push(now) }
  }

  tab.focus(at_seat("1A"))
  for version in reverse versions[..1100] {
    tab.press("ctrl+z")
    expect stored(tab).plans == version
  }

  expect tab.is_disabled("Undo")
  for version in versions[1..] {
    tab.press("ctrl+shift+z")
    expect stored(tab).plans == version
  }

  expect tab.is_disabled("Redo")
}
