// A text field that shows what's saved, until someone types in it. What they've typed is a draft,
// which goes to `on.save` on Enter, or when the field or the page is left. The field then shows
// what's saved again, since the draft may have been tidied or refused.
//
// If `saved` changes meanwhile, as another tab can make it, `gives_way` says whether the draft is
// dropped.
pub view DraftField(saved: Str, gives_way: Bool, on.save: Text, ...input) {
  var draft: Text? = none

  fn save() { on.save(@draft.take() else return) }

  task give_way {
    restart on saved

    if gives_way { @draft = none }
  }

  // A field hears of no change when its page is hidden or closed.
  task save_on_leaving {
    loop {
      await Window.wait_for(["visibilitychange", "pagehide"])
      save()
    }
  }

  // Nor does it hear of one when the text is put back as it was, so losing the focus saves too.
  <input
    value={@draft else saved}
    on.input={@draft = value}
    on.change={save()}
    on.blur={save()}
    ...
  />
}
