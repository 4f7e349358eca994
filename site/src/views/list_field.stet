import ../draft
import ../rules/backlog { max_ideas }
import ../rules/points { max_points }
import ../rules/preview { Preview }

// A box to paste ideas into, which says what it found.
pub view ListField(label: Str) {
  <div>
    <label>
      {label}
      <textarea
        autofocus
        placeholder={"Dark mode | 5\nWork offline | 13\nCalendar sync"}
        value={draft.text}
        on.input={draft.set_text(value)}
      ></textarea>
    </label>
    <p class="found muted" class.danger={draft.preview.too_many > 0} role="status">
      {describe(draft.preview)}
    </p>
  </div>
}

fn describe(it: Preview) -> Text {
  if it.too_many > 0 {
    return "That's {it.too_many} too many. A list holds {max_ideas} ideas."
  }

  if it.is_blank() {
    return "One idea on each line, with any size after a tab or “|”. Bullets and numbering are taken off."
  }

  var found = it.added.with_noun("idea")
  if it.added_with_size > 0 { found.add(" ({it.added_with_size} with a size)") }
  if it.resized > 0 { found.add(", {it.resized.with_noun("size")} to change") }
  if it.repeats_left_out > 0 {
    found.add(", leaving out {it.repeats_left_out.with_noun("repeat")}")
  }

  if it.unusable_estimates > 0 {
    unusable = it.unusable_estimates.with_noun("estimate")
    found.add(". Can't use {unusable}, since a size is a whole number from 1 to {max_points}.")
  }

  found
}
