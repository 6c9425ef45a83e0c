import test_tabs { BrowserTab, becomes_true, css, open_tab, wait }
import ./testing/page {
  badges, copy_link_in, figures, groups_shown, open_with_results, plan_names, set_limit,
  skip_to_end, times_and_bags, toggle_mark,
}

with test_tabs

test "opening a plan shows its painting, and it's still open after a reload" {
  tab = open_tab("/")
  expect groups_shown(tab, "1A 1C 30A 30C") == "6611"
  tab.click("Open Outside in")
  expect groups_shown(tab, "1A 1C 30A 30C") == "1313"
  tab.reload()
  expect groups_shown(tab, "1A 1C 30A 30C") == "1313"
}

test "the help opens, lists the shortcuts and closes" {
  tab = open_tab("/")
  tab.click("How it works")
  expect tab.is_visible("Mirror across the aisle")
  tab.press("escape")
  expect not tab.is_visible("Mirror across the aisle")
}

test "a digit chooses a group, unless it's typed in a plan's name" {
  tab = open_tab("/")
  tab.press("3")
  tab.press_in("Plan name", "5")
  expect tab.attribute("Group 3", "aria-pressed") == "true"
}

test "both modes fit a phone and a tablet" {
  tab = open_with_results()
  for width in [360, 800] {
    tab.resize(width, 800)
    for mode in ["Watch it board", "Paint the groups"] {
      tab.click(mode)
      expect not tab.overflows_horizontally(css("html"))
    }
  }
}

test "a flight with nobody on it takes no time, and can still be watched" {
  tab = open_tab("/")
  crowd = `{"seats_sold": 0, "with_bags": 0, "in_families": 0}`
  tab.store(:local, "trial", "\{\"crowd\": {crowd}, \"flights\": 20}")
  wait(1s)
  expect figures(tab) == ["0:00", "0:00", "0:00", "0", "0.0", "0.0"]
  tab.click("Watch it board")
  expect badges(tab) == ["Done in 0:00", "Done in 0:00"]
}

test "watching can begin before the first results are in" {
  tab = open_tab("/")
  tab.click("20 flights")
  tab.set_frame_rate(2)
  tab.click("Watch it board")
  expect tab.count(css(".lane")) == 0
  wait(1s)
  expect tab.count(css(".lane")) == 2
}

test "clicking and typing at random breaks nothing" {
  set_time_limit(5m)
  tab = open_with_results()
  tab.type("Seats sold", "10")
  tab.set_frame_rate(2)
  tab.click("Watch it board")
  tab.run_random_steps(60)
}

test "after a reload at the foot of the page, nothing jumps as the results come in" {
  tab = open_with_results()
  tab.click("Slow")
  before = tab.bounding_box("Mirror").y
  tab.reload()
  expect tab.count(css(".spread")) == 0 and tab.bounding_box("Mirror").y == before
  wait(1s)
  expect tab.count(css(".spread")) == 4 and tab.bounding_box("Mirror").y == before
}

test "a control that's used by the keyboard, and is still there, keeps the focus" {
  tab = open_with_results()
  tab.set_frame_rate(2)
  for (field, text) in [
    ("Plan name", "Gate 12"), ("Plan name", "One group"), ("Seats sold", "20"),
  ] {
    tab.type(field, text)
    tab.press("enter")
    wait(1s)
    expect tab.is_focused(field)
  }

  for control in [
    css("#seat-7"),
    "Group 2",
    "Brush",
    "Seat shuffles",
    "Open Outside in",
    "Duplicate plan",
    "Delete plan",
    css("[aria-label=Undo]"),
    "Watch it board",
    "Slow flight",
    "Previous flight",
  ] {
    tab.press_in(control, "enter")
    wait(1s)
    expect tab.is_focused(control)
  }
}

// Each piece of text that the page shows as current.
fn unfaded(tab: BrowserTab) -> List<Text> {
  tab.texts(css(".page :not(:has(*), .stale, .stale *)"))
}

test "whatever isn't marked as out of date still shows once the new results are in" {
  set_time_limit(2m)
  tab = open_with_results()
  tab.set_frame_rate(1)
  tab.press_in(css("#seat-0"), "enter")
  tab.type("Seats sold", "20")
  wait(1s)

  tab.click(each("Paint the groups", "Watch it board"))
  match each("stroke", "crowd", "flights") {
    "stroke" => tab.press("ctrl+z")
    "crowd" => tab.type("Seats sold", "10")
    else => tab.click("100 flights")
  }

  early = unfaded(tab)
  expect early.has("Passengers") and tab.count(css(".stale")) > 0
  expect becomes_true(1s, () => tab.count(css(".stale")) == 0)
  settled = unfaded(tab)
  expect early.filter(text => not settled.has(text)) == []
}

test "everything that has a tooltip can take the keyboard's focus" {
  tab = open_with_results()
  tab.set_frame_rate(1)
  tab.click(each("Paint the groups", "Watch it board"))
  expect tab.count(css("[data-tip]")) > 0
  expect tab.texts(css("[data-tip]:not(button, input, [tabindex='0'], .seat[tabindex])")) == []
}

test "a copy that goes by row and checks bags is timed, shared and raced against its original" {
  set_time_limit(3m)
  tab = open_tab("/")
  tab.click("Open Reverse pyramid")
  tab.click("Duplicate plan")
  tab.click("Line up by row")
  set_limit(tab, "100")
  toggle_mark(tab, 5)
  expect times_and_bags(tab) == "19:50 21:00 21.3 0.0"

  query = "?name=Reverse%20pyramid%202&order=row&limit=100&check=5&groups=345543"
  expect copy_link_in(tab).starts_with("/{query}")
  expect tab.has_text(css(".toasts"), "Copied a link to “Reverse pyramid 2”.")

  tab.set_frame_rate(1)
  tab.click("Watch it board")
  tab.type(css(".rival select"), "Reverse pyramid")
  expect tab.is_visible("Flight 61 of 100")
  skip_to_end(tab)
  expect badges(tab) == ["Done in 19:50", "Done in 15:35"]
  expect tab.texts(css(".lane .checked")) == ["21 bags checked", "0 bags checked"]
}

test "README.md's example of a bag limit works as it's shown" {
  set_time_limit(3m)
  tab = open_tab("/")
  tab.click("Open Outside in")
  wait(1s)
  expect plan_names(tab).size == 4 and figures(tab)[0] == "16:12"

  tab.click("Duplicate plan")
  set_limit(tab, "110")
  expect times_and_bags(tab) == "15:04 16:14 11.3 0.0"

  tab.set_frame_rate(1)
  tab.click("Watch it board")
  expect tab.texts(css(".lane h3")) == ["Outside in 2", "Outside in"]
}

test "the only plan has no rival, in its figures or in its replay" {
  set_time_limit(2m)
  tab = open_tab("/")
  for _ in 0..3 { tab.click("Delete plan") }
  wait(1s)
  expect plan_names(tab) == ["One group"]
  expect figures(tab) == ["19:01", "20:52", "0", "0.0", "2.7"]

  tab.set_frame_rate(1)
  tab.click("Watch it board")
  expect tab.count(css(".aircraft")) == 1 and tab.texts(css(".rival option")) == ["No other plan"]
}
