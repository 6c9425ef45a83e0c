// The open plan's bag rule.
import icons { Icon }
import unicode
import widgets/toasts
import ../rules/bag_rule { max_bag_limit, parse_limit }
import ../rules/painting { group_count }
import ../rules/workspace { Plan }
import ../state/plans
import ./draft_field { DraftField }

pub view BagRuleForm(plan: Plan) {
  <div class="bag-rule">
    <LimitField plan={plan}/>
    <div class="marks" role="group" aria-label="Groups that check bags">
      <span><Icon name={icons.tag}/>"Groups that check bags"</span>
      for group in 1..=group_count {
        <label>
          <input
            type="checkbox"
            aria-label="Group {group} checks bags"
            checked={plan.strategy.bag_rule.is_marked(group)}
            on.change={plans.revise(plan.id, :mark(group, checked))}
          />
          "{group}"
        </label>
      }
    </div>
  </div>
}

view LimitField(plan: Plan) {
  live saved: Text = if plan.strategy.bag_rule.limit is some(limit) { "{limit}" } else { "" }

  fn save(typed: Str) {
    entry = unicode.trim(typed)
    limit = parse_limit(entry)
    if limit is none and not entry.is_empty() {
      advice = "Enter a whole number from 0 to {max_bag_limit}, or leave it empty for no limit."
      toasts.show("The bag limit wasn't changed. {advice}", kind: :error)
    } else {
      plans.revise(plan.id, :bag_limit(limit))
    }
  }

  // A field of type "number" would report a mistake such as "1e" as empty, and so as no limit.
  <label class="limit">
    "Bag limit"
    <DraftField
      class="limit-field"
      inputmode="numeric"
      autocomplete="off"
      placeholder="No limit"
      saved={@saved}
      gives_way={false}
      on.save={save(value)}
    />
  </label>
}
