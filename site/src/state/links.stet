// Shares a plan as a link that holds its name and its whole strategy, and opens such links.
import browser
import router
import widgets/toasts
import ../rules/bag_rule { BagRule, parse_limit }
import ../rules/painting { Group, Painting, group_count }
import ../rules/strategy { Strategy }
import ../rules/workspace { Plan, max_plans }
import ./plans

pub action copy_link(plan: Plan) {
  skip if running

  here = window.location.origin + window.location.pathname

  // The painting goes last, so that a link that's cut short can't pass for one with other rules.
  Strategy { painting, bag_rule, is_by_row } = plan.strategy
  name = plan.name.percent_encode()
  order = if is_by_row { "&order=row" } else { "" }
  link = "{here}?name={name}{order}{query_for(bag_rule)}&groups={painting.digits()}"
  if await Clipboard.write(link) {
    toasts.show("Copied a link to “{plan.name}”.", kind: :success)
  } else {
    toasts.show("This browser wouldn't copy the link.", kind: :error)
  }
}

// Such as "&limit=90&check=16", for groups 1 and 6. A part that isn't used is left out.
fn query_for(rule: BagRule) -> Text {
  var query = "", marked = ""
  if rule.limit is some(limit) { query.add("&limit={limit}") }
  for group in 1..=group_count {
    if rule.is_marked(group) { marked.add("{group}") }
  }

  if marked.is_empty() { query } else { "{query}&check={marked}" }
}

// It's none if either part is damaged.
fn rule_from(limit: Text?, marked: Text?) -> BagRule? {
  if marked == "" { return none }

  var rule = BagRule {}
  if limit is some(digits) { rule.limit = try parse_limit(digits) }
  for digit in (marked else "").bytes {
    rule = rule.with_mark(try Group.of(try digit.to_digit(10)), true)
  }

  rule
}

// It's none if the order is damaged.
table is_by_row_from(order: Text?) -> Bool? {
  none        => false
  some("row") => true
  else        => none
}

// It's none if any part of the address is damaged, or it has no painting.
fn linked_strategy() -> Strategy? {
  Strategy {
    painting: try Painting.from_digits(try router.query("groups")),
    bag_rule: try rule_from(router.query("limit"), router.query("check")),
    is_by_row: try is_by_row_from(router.query("order")),
  }
}

const link_parts: List<Text> = ["name", "order", "limit", "check", "groups"]

task open_link {
  if link_parts.all(part => router.query(part) is none) { return }

  strategy = linked_strategy() else {
    toasts.show("That link's plan is damaged or cut short.", kind: :error, duration: 0s)
    return
  }

  if plans.all.first_where(plan => plan.strategy == strategy) is some(known) {
    plans.open(known.id)
    toasts.show("You already have that plan, as “{known.name}”.")
  } else if plans.is_full {
    // The link stays in the address, so that a reload tries it again.
    advice = "Delete one, and reload to open that link."
    toasts.show("You have {max_plans} plans. {advice}", kind: :warning, duration: 0s)
    return
  } else {
    plans.add(router.query("name") else "Shared plan", strategy)
  }

  router.replace("?")
}
