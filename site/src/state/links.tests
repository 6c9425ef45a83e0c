import test_tabs { css, open_tab }
import ../app { groups_shown }
import ../views/plan_header { plan_names }

with test_tabs

fn link_to(name: Str, digits: Str) -> Text { "/?name={name}&groups={digits}" }

test "a copied link opens the same plan in someone else's browser, once" {
  mine = open_tab("/")
  mine.type("Plan name", "Bins & bags")
  mine.press_in(css("#seat-0"), "enter")
  mine.click("Copy a link to this plan")
  (_, some(query)) = (mine.copied() else "").cut('?') else panic("the link has no query")

  theirs = open_tab("/?{query}", browser: "friend")
  expect theirs.value("Plan name") == "Bins & bags" and groups_shown(theirs, "1A 1B 30F") == "161"
  theirs.click("Delete plan")
  theirs.reload()
  expect plan_names(theirs).size == 4
}

test "a link to a painting that's already here just opens it" {
  tab = open_tab(link_to("Anyone", "1".repeat(180)))
  expect plan_names(tab).size == 4 and tab.value("Plan name") == "One group"
}

test "a damaged link adds nothing, and says so" {
  tab = open_tab("/")
  for ending in ["", "22", "7", "x"] {
    tab.visit(link_to("Odd", "2".repeat(179) + ending))
    expect plan_names(tab).size == 4
    expect tab.has_text(css(".toasts"), "That link's plan is damaged or cut short.")
  }
}

test "with no room for a linked plan, it waits for a reload" {
  tab = open_tab("/")
  for _ in 0..4 { tab.click("Duplicate plan") }
  tab.visit(link_to("Late", "6".repeat(180)))
  expect tab.has_text(css(".toasts"), "You have 8 plans.")
  tab.click("Delete plan")
  tab.reload()
  expect plan_names(tab).last() == "Late"
}
