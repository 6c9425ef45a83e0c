// Shares a plan as a link that holds its whole painting, and opens such links.
import browser
import router
import widgets/toasts
import ../rules/bag_rule { BagRule }
import ../rules/painting { Painting }
import ../rules/workspace { Plan, max_plans }
import ./plans

pub action copy_link(plan: Plan) {
  skip if running

  here = window.location.origin + window.location.pathname
  link = "{here}?name={plan.name.percent_encode()}&groups={plan.painting.digits()}"
  if await Clipboard.write(link) {
    toasts.show("Copied a link to “{plan.name}”.", kind: :success)
  } else {
    toasts.show("This browser wouldn't copy the link.", kind: :error)
  }
}

task open_link {
  digits = router.query("groups") else return
  painting = Painting.from_digits(digits) else {
    toasts.show("That link's plan is damaged or cut short.", kind: :error, duration: 0s)
    return
  }

  if plans.all.first_where(plan => plan.painting == painting) is some(known) {
    plans.open(known.id)
    toasts.show("You already have that plan, as “{known.name}”.")
  } else if plans.is_full {
    // The link stays in the address, so that a reload tries it again.
    advice = "Delete one, and reload to open that link."
    toasts.show("You have {max_plans} plans. {advice}", kind: :warning, duration: 0s)
    return
  } else {
    plans.add(router.query("name") else "Shared plan", painting, BagRule {})
  }

  router.replace("?")
}
