// What the page makes of the plans and settings that it finds in the browser.
import json
import test_tabs { BrowserTab, css, open_tab }
import ../rules/patterns { Pattern }
import ../testing/page {
  groups_shown, plan_names, plans_by_row, rule_shown, set_limit, times_and_bags, times_and_bags_of,
  toggle_mark,
}

with test_tabs

// Saves two plans as an earlier release wrote them. `ending` is what it put after each painting.
fn store_older_plans(tab: BrowserTab, ending: Str) {
  plans = [Pattern.back_to_front, :outside_in].map(pattern => {
    groups = json.encode(List.filled_by(180, seat => pattern.painting().group_of(seat)))
    named = "\"id\":{Int(pattern) + 1},\"name\":\"{pattern.title}\""
    "\{{named},\"painting\":\{\"groups\":{groups}}{ending}}"
  })

  tab.store(:local, "workspace", "\{\"plans\":[{plans.join(",")}],\"open_at\":0}")
}

// Saves settings as an earlier release wrote them, with no time for tagging.
fn store_older_settings(tab: BrowserTab, seats_sold: Int, flights: Int) {
  crowd = "\{\"seats_sold\":{seats_sold},\"with_bags\":75,\"in_families\":30}"
  tab.store(:local, "trial", "\{\"crowd\":{crowd},\"flights\":{flights}}")
}

type Saved = nothing | paintings | paintings_and_bag_rules

test "the starting plans, and plans saved with parts missing, check no bags and don't go by row" {
  set_time_limit(2m)
  tab = open_tab("/")
  saved = each(Saved.all)
  if saved == :paintings {
    store_older_plans(tab, "")
    store_older_settings(tab, seats_sold: 90, flights: 100)
  } else if saved == :paintings_and_bag_rules {
    store_older_plans(
      tab,
      `,"bag_rule":{"limit":null,"marks":[false,false,false,false,false,false]}`,
    )
  }

  if saved != :nothing {
    tab.reload()
    expect plan_names(tab).size == 2
  }

  expect times_and_bags(tab) == "26:12 28:24 0.0 2.7"
  expect times_and_bags_of(tab, "Outside in") == "16:12 17:36 0.0 2.7"
  expect rule_shown(tab) == ("", []) and plans_by_row(tab) == []
}

test "a plan is saved with its painting, bag rule and order beside its name" {
  tab = open_tab("/")
  for _ in 0..3 { tab.click("Delete plan") }
  tab.click("Line up by row")
  set_limit(tab, "90")
  toggle_mark(tab, 2)

  painting = "\"painting\":\{\"groups\":[1{",1".repeat(179)}]}"
  rule = `"bag_rule":{"limit":90,"marks":[false,true,false,false,false,false]}`
  plan = "\{\"id\":4,\"name\":\"One group\",{painting},{rule},\"is_by_row\":true}"
  expect tab.stored(:local, "workspace") == "\{\"plans\":[{plan}],\"open_at\":0}"
}

test "settings that were saved with no time for tagging are kept, and get 5 seconds" {
  tab = open_tab("/")
  store_older_settings(tab, seats_sold: 40, flights: 20)
  tab.reload()
  expect tab.value("Seats sold") == "40" and tab.value("Tagging a bag") == "5"
}

test "saved plans that can't be read give way to the usual ones" {
  tab = open_tab("/")
  tab.store(:local, "workspace", `{"plans": [], "open_at": 3}`)
  tab.reload()
  expect tab.count(css(".plan-name")) == 4 and groups_shown(tab, "1A 30A") == "61"
}

const warning = "Your saved plans couldn't be read"

test "when the saved plans can't be read, the page says so" {
  tab = open_tab("/")
  tab.click("Duplicate plan")
  text = tab.stored(:local, "workspace") else panic("nothing was saved")
  tab.store(:local, "workspace", text[..text.size - 1])
  tab.reload()
  expect tab.has_text(css(".toasts"), warning)
}

test "any damage to the saved plans is reported, even under a link, and the text is kept" {
  tab = open_tab("/")
  tab.click("Duplicate plan")
  text = tab.stored(:local, "workspace") else panic("nothing was saved")
  tab.reload()
  expect not tab.has_text(css(".toasts"), warning)

  (good, bad) = each(("[6,", "[7,"), ("[6,", "["), (`"id":5`, `"id":4`), (`"plans"`, `"drafts"`))
  damaged = text.replace(good, bad)
  tab.store(:local, "workspace", damaged, is_heard: false)
  tab.visit(each("/", "/?groups={"2".repeat(180)}"))
  expect tab.has_text(css(".toasts"), warning)
  tab.click("Duplicate plan")
  expect tab.stored(:local, "workspace.unread") == damaged
}
