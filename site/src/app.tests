import test_tabs { BrowserTab, css, open_tab }
import ./rules/cabin { seat }
import ./views/figures { open_with_results }

with test_tabs

// The groups that these seats show, as one word.
pub fn groups_shown(tab: BrowserTab, names: Str) -> Text {
  all = tab.texts(css("#painter .seat"))
  names.words().list().map(name => all[seat(name)]).join("")
}

test "opening a plan shows its painting, and it's still open after a reload" {
  tab = open_tab("/")
  expect groups_shown(tab, "1A 1C 30A 30C") == "6611"
  tab.click("Open Outside in")
  expect groups_shown(tab, "1A 1C 30A 30C") == "1313"
  tab.reload()
  expect groups_shown(tab, "1A 1C 30A 30C") == "1313"
}

test "the help opens, lists the shortcuts and closes" {
  tab = open_tab("/")
  tab.click("How it works")
  expect tab.is_visible("Mirror across the aisle")
  tab.press("escape")
  expect not tab.is_visible("Mirror across the aisle")
}

test "a digit chooses a group, unless it's typed in a plan's name" {
  tab = open_tab("/")
  tab.press("3")
  tab.press_in("Plan name", "5")
  expect tab.attribute("Group 3", "aria-pressed") == "true"
}

test "both modes fit a phone and a tablet" {
  tab = open_with_results()
  for width in [360, 800] {
    tab.resize(width, 800)
    for mode in ["Watch it board", "Paint the groups"] {
      tab.click(mode)
      expect not tab.overflows_horizontally(css("html"))
    }
  }
}
