import test_tabs { BrowserTab, css, open_blank_tab, open_tab }
import ../testing/page { at_seat, groups_shown }

with test_tabs

fn blank_plan() -> BrowserTab {
  tab = open_tab("/")
  tab.click("Open One group")
  tab.click("Group 4")
  tab
}

fn begin_drag(tab: BrowserTab, from: Str, to: Str) {
  tab.point_at(at_seat(from), 8.0, 8.0)
  tab.pointer_down()
  tab.point_at(at_seat(to), 8.0, 8.0)
}

test "a click paints one seat of the open plan, and it's kept" {
  tab = blank_plan()
  tab.click(at_seat("12C"))
  tab.reload()
  expect groups_shown(tab, "12B 12C 12D") == "141"
  expect tab.texts(css(".swatch small")) == ["179", "0", "0", "1", "0", "0"]
  tab.click("Open Outside in")
  expect groups_shown(tab, "12C") == "3"
}

test "a drag paints a block, which is one step to undo and redo" {
  tab = blank_plan()
  tab.drag(at_seat("3B"), at_seat("5D"))
  expect groups_shown(tab, "3B 5D 3D 5B 2B 6D 3A 5E") == "44441111"
  tab.click("Undo")
  expect groups_shown(tab, "3B 5D") == "11" and tab.is_disabled("Undo")
  tab.click("Redo")
  expect tab.texts(css(".swatch small"))[3] == "9" and tab.is_disabled("Redo")
}

test "a drag finds the same seats on a phone, where the aircraft points up" {
  tab = blank_plan()
  tab.resize(390, 800)
  tab.drag(at_seat("2A"), at_seat("3E"))
  expect groups_shown(tab, "2A 3E 3A 2E 1A 4E 2F") == "4444111"
}

test "the brush paints just what it passes, on both sides if it's mirrored" {
  tab = blank_plan()
  tab.click("Brush")
  tab.click("Mirror")
  tab.drag(at_seat("10A"), at_seat("12C"))
  expect groups_shown(tab, "10A 11B 12C 10F 11E 12D 10C 12A") == "44444411"
}

test "keys choose the group and the tool, and turn Mirror on and off" {
  tab = open_tab("/")
  tab.click("Open One group")
  for key in ["2", "b", "m"] { tab.press(key) }
  tab.drag(at_seat("10A"), at_seat("12C"))
  expect tab.texts(css(".swatch small"))[..3] == ["172", "8", "0"]

  for key in ["3", "r", "m"] { tab.press(key) }
  tab.drag(at_seat("20A"), at_seat("22C"))
  expect tab.texts(css(".swatch small"))[..3] == ["163", "8", "9"]
}

test "Escape abandons a stroke" {
  tab = blank_plan()
  begin_drag(tab, "3A", "5A")
  expect groups_shown(tab, "4A") == "4"
  tab.press("escape")
  tab.pointer_up()
  expect groups_shown(tab, "3A 4A 5A") == "111" and tab.is_disabled("Undo")
}

test "a stroke that's let go outside the aircraft still ends" {
  tab = blank_plan()
  begin_drag(tab, "3D", "3E")
  tab.point_at(css("h1"), 2.0, 2.0)
  tab.pointer_up()
  tab.point_at(at_seat("20A"), 8.0, 8.0)
  expect groups_shown(tab, "1F 3D 4D 20A") == "4411"
}

test "painting a seat the color that it already has leaves nothing to undo" {
  tab = blank_plan()
  tab.click("Group 1")
  tab.click(at_seat("1A"))
  expect tab.is_disabled("Undo")
}

test "the keyboard alone can paint" {
  tab = blank_plan()
  tab.focus(at_seat("1A"))
  for key in ["left", "6", "enter", "right", "up", "2", "space", "shift+right"] { tab.press(key) }
  expect groups_shown(tab, "1A 2A 2B 3B") == "6122" and tab.is_focused(at_seat("3B"))
  tab.press("ctrl+z")
  expect groups_shown(tab, "2B 3B") == "21"
}

test "two tabs keep each other's strokes, and can't undo them" {
  first = blank_plan()
  second = blank_plan()
  first.click(at_seat("1A"))
  second.click(at_seat("2A"))
  expect groups_shown(first, "1A 2A") == "44" and first.is_disabled("Undo")
}

test "a finger paints if it starts sideways, and paints nothing if it scrolls the page" {
  tab = open_blank_tab()
  tab.add_touch_screen()
  tab.resize(390, 1200)
  tab.visit("/")

  tab.finger_down(at_seat("2A"), 8.0, 8.0)
  tab.finger_move(at_seat("2C"), 8.0, 8.0)
  tab.finger_move(at_seat("3C"), 8.0, 8.0)
  tab.finger_up()
  expect groups_shown(tab, "2A 3C 3D") == "116"

  tab.finger_down(at_seat("5F"), 8.0, 8.0)
  tab.finger_move(at_seat("2F"), 8.0, 8.0)
  tab.finger_up()
  expect groups_shown(tab, "5F 4F 2F") == "666"
}

fn switch_mode_by_key(tab: BrowserTab) { tab.press_in("Paint the groups", "right") }

test "a stroke that's let go while the cabin is away doesn't follow the pointer afterward" {
  tab = blank_plan()
  begin_drag(tab, "3A", "5A")
  switch_mode_by_key(tab)
  tab.pointer_up()
  tab.click("Paint the groups")
  tab.point_at(at_seat("9C"), 8.0, 8.0)
  expect groups_shown(tab, "3A 5A 9C") == "111"
}

type Interruption = mode | other_plan | delete | undo | group | help

test "however a drag is interrupted, once it's let go the painting that shows is the saved one" {
  set_time_limit(2m)
  tab = blank_plan()
  tab.click(at_seat("1A"))
  begin_drag(tab, "3A", "5A")
  match each(Interruption.all) {
    :mode => switch_mode_by_key(tab)
    :other_plan => tab.press_in("Open Outside in", "enter")
    :delete => tab.press_in("Delete plan", "enter")
    :undo => tab.press("ctrl+z")
    :group => tab.press("2")
    :help => tab.press_in("How it works", "enter")
  }

  tab.pointer_up()
  if tab.count(css("dialog")) > 0 { tab.click("Close") }
  tab.click("Paint the groups")
  tab.point_at(at_seat("9C"), 8.0, 8.0)
  shown = tab.texts(css("#painter .seat"))
  tab.reload()
  expect shown == tab.texts(css("#painter .seat"))
}

fn phone_in_mid_stroke() -> BrowserTab {
  tab = open_blank_tab()
  tab.add_touch_screen()
  tab.resize(390, 1200)
  tab.visit("/")
  tab.finger_down(at_seat("2A"), 8.0, 8.0)
  tab.finger_move(at_seat("2C"), 8.0, 8.0)
  tab
}

test "a stray touch doesn't take the place of the stroke that's under way" {
  tab = phone_in_mid_stroke()
  tab.finger_down(at_seat("5F"), 8.0, 8.0, finger: 2)
  tab.finger_up(finger: 2)
  tab.finger_up()
  expect groups_shown(tab, "2A 2C 5F") == "116"
}

test "wherever a second finger lands, and whichever lifts first, just the stroke is painted" {
  set_time_limit(2m)
  tab = phone_in_mid_stroke()
  tab.finger_down(at_seat(each("2B", "5F")), 8.0, 8.0, finger: 2)
  first_up = each(1, 2)
  tab.finger_up(finger: first_up)
  tab.finger_up(finger: 3 - first_up)
  expect groups_shown(tab, "2A 2B 2C") == "111" and tab.texts(css(".swatch small"))[0] == "33"

  // The next finger can paint again.
  tab.tap(at_seat("4D"))
  expect groups_shown(tab, "4D") == "1"
}
