import test_tabs { BrowserTab, css, open_blank_tab, open_tab }
import ../testing/page {
  copy_link_in, groups_shown, plan_names, plans_by_row, rule_shown, set_limit, times_and_bags,
  times_and_bags_of, toggle_mark,
}

with test_tabs

const damaged = "That link's plan is damaged or cut short."

fn link_to(name: Str, digits: Str) -> Text { "/?name={name}&groups={digits}" }

test "a copied link opens the same plan in someone else's browser, once" {
  mine = open_tab("/")
  mine.type("Plan name", "Bins & bags")
  mine.press_in(css("#seat-0"), "enter")

  theirs = open_tab(copy_link_in(mine), browser: "friend")
  expect theirs.value("Plan name") == "Bins & bags" and groups_shown(theirs, "1A 1B 30F") == "161"
  theirs.click("Delete plan")
  theirs.reload()
  expect plan_names(theirs).size == 4
}

test "a link to a painting that's already here just opens it" {
  tab = open_tab(link_to("Anyone", "1".repeat(180)))
  expect plan_names(tab).size == 4 and tab.value("Plan name") == "One group"
}

test "a linked plan gets a name that fits, and keeps it when another link names it otherwise" {
  tab = open_tab("/?groups={"2".repeat(180)}")
  tab.visit(link_to("%20", "3".repeat(180)))
  tab.visit(link_to("abcde".repeat(9), "4".repeat(180)))
  added: List<Text> = ["Shared plan", "Untitled", "abcde".repeat(8)]
  expect plan_names(tab)[4..] == added

  tab.visit(link_to("Other", "2".repeat(180)))
  expect plan_names(tab)[4..] == added and tab.value("Plan name") == "Shared plan"
  expect tab.has_text(css(".toasts"), "You already have that plan, as “Shared plan”.")
}

test "a damaged link adds nothing, and says so" {
  tab = open_tab("/")
  for ending in ["", "22", "7", "x"] {
    tab.visit(link_to("Odd", "2".repeat(179) + ending))
    expect plan_names(tab).size == 4
    expect tab.has_text(css(".toasts"), damaged)
  }
}

test "a linked plan that there's no room for waits for a reload" {
  tab = open_tab("/")
  for _ in 0..4 { tab.click("Duplicate plan") }
  tab.visit(link_to("Late", "6".repeat(180)))
  expect tab.has_text(css(".toasts"), "You have 8 plans.")
  tab.click("Delete plan")
  tab.reload()
  expect plan_names(tab).last() == "Late"
}

fn parameter(query: Str, name: Str) -> Text? {
  "{try query.split('&').list().filter_map(part => part.strip_prefix("{name}=")).first()}"
}

test "any bag rule reads back from its link" (rule: BagRule) {
  query = query_for(rule)
  expect rule_from(parameter(query, "limit"), parameter(query, "check")) == rule
}

test "a link opens a plan that's already here only if its rule matches too" {
  tab = open_tab("/")
  tab.click("Open One group")
  set_limit(tab, "0")
  for group in [6, 2] { toggle_mark(tab, group) }
  link = copy_link_in(tab)
  expect link == "/?name=One%20group&limit=0&check=26&groups={"1".repeat(180)}"

  tab.click("Open Outside in")
  tab.visit(link)
  expect plan_names(tab).size == 4 and tab.value("Plan name") == "One group"

  tab.visit(link.replace("&limit=0", ""))
  expect plan_names(tab).size == 5 and rule_shown(tab) == ("", [2, 6])
  tab.visit(link.replace("&check=26", ""))
  expect plan_names(tab).size == 6 and rule_shown(tab) == ("0", [])

  // This is a link from before there were bag rules.
  tab.visit(link_to("Old", "1".repeat(180)))
  expect plan_names(tab).size == 7 and rule_shown(tab) == ("", [])
}

test "a link with a bag rule adds its plan to another browser once, beside the one with no rule" {
  set_time_limit(2m)
  mine = open_tab("/")
  set_limit(mine, "90")
  toggle_mark(mine, 1)
  link = copy_link_in(mine)
  mine.close()

  theirs = open_tab(link, browser: "friend")
  expect plan_names(theirs).size == 5 and rule_shown(theirs) == ("90", [1])
  expect times_and_bags(theirs) == "23:39 24:52 31.3 0.0"
    and times_and_bags_of(theirs, "Back to front") == "26:12 28:24 0.0 2.7"
  theirs.visit(link)
  expect plan_names(theirs).size == 5
}

test "a link with a bad rule adds nothing, and says so" {
  rule =
    each("limit=121", "limit=-1", "limit=7.5", "limit=", "check=0", "check=17", "check=x", "check=")
  tab = open_tab("/?{rule}&groups={"1".repeat(180)}")
  expect plan_names(tab).size == 4 and tab.value("Plan name") == "Back to front"
  expect tab.has_text(css(".toasts"), damaged)
}

test "a link that's cut short never opens with another rule" {
  mine = open_tab("/")
  set_limit(mine, "90")
  for group in [1, 2] { toggle_mark(mine, group) }
  link = copy_link_in(mine)
  theirs = open_tab(link[..link.size - each(1, 10, 189, 198)], browser: "friend")
  expect plan_names(theirs).size == 4 and rule_shown(theirs) == ("", [])
}

test "a link opens a plan that's already here only if it lines up the same way too" {
  tab = open_tab("/")
  tab.click("Open One group")
  tab.click("Line up by row")
  set_limit(tab, "9")
  link = copy_link_in(tab)
  expect link == "/?name=One%20group&order=row&limit=9&groups={"1".repeat(180)}"

  tab.click("Open Outside in")
  tab.visit(link)
  expect plan_names(tab).size == 4 and tab.value("Plan name") == "One group"

  // This is a link from before plans could line up by row.
  tab.visit(link.replace("&order=row", ""))
  expect plan_names(tab).size == 5 and not tab.is_checked("Line up by row")
  tab.visit(link.replace("&limit=9", ""))
  expect plan_names(tab).size == 6 and tab.is_checked("Line up by row")
}

test "a link that goes by row adds its plan to another browser once, beside the one that doesn't" {
  set_time_limit(2m)
  mine = open_tab("/")
  mine.click("Open Outside in")
  mine.click("Line up by row")
  link = copy_link_in(mine)
  mine.close()

  theirs = open_tab(link, browser: "friend")
  expect plan_names(theirs).size == 5 and plans_by_row(theirs) == ["Outside in 2"]
  theirs.click("Open Outside in")
  theirs.visit(link)
  expect plan_names(theirs).size == 5 and theirs.value("Plan name") == "Outside in 2"
}

test "a link with a bad order adds nothing, and says so" {
  tab = open_tab("/?order={each("", "ro", "rows", "1")}&groups={"2".repeat(180)}")
  expect plan_names(tab).size == 4 and tab.value("Plan name") == "Back to front"
  expect tab.has_text(css(".toasts"), damaged)
}

test "a link with part of a plan but no painting changes nothing, and says so" {
  tab = open_tab("/")
  tab.click("Open Outside in")
  before = tab.stored(:local, "workspace")
  tab.visit(
    each(
      "/?name=Alternate%20rows&order=row",
      "/?name=Alt",
      "/?name=One%20group&limit=9&check=2&gro",
      "/?limit=90",
    )
  )
  expect tab.has_text(css(".toasts"), damaged) and tab.stored(:local, "workspace") == before
}

// The link is the page's own, so this covers any part that's added to links later.
test "every cut of a copied link, and each of its parts but the painting alone, is reported" {
  set_time_limit(8m)
  mine = open_tab("/")
  mine.type("Plan name", "Zoë & co")
  mine.click("Line up by row")
  set_limit(mine, "90")
  for group in [1, 2] { toggle_mark(mine, group) }
  link = copy_link_in(mine)
  mine.close()

  // The cuts run from the end of the first part's name to the painting's first digit.
  parts = link[2..].split('&').list()
  var broken: List<Text> = parts[..parts.size - 1].map(part => "/?utm_source=mail&{part}")
  for end in "/?name".size..=link.size - 179 { broken.push(link[..end]) }

  theirs = open_blank_tab(browser: "friend")
  for address in broken {
    theirs.visit(address)
    expect theirs.has_text(css(".toasts"), damaged) and theirs.stored(:local, "workspace") is none
  }
}

test "an address with no part of a plan gets no message" {
  tab = open_tab(each("/", "/?", "/?utm_source=mail", "/?nickname=Al#name=Al"))
  expect not tab.has_text(css("body"), damaged) and tab.stored(:local, "workspace") is none
}
