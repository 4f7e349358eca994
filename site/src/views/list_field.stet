import ../current
import ../draft
import ../rules/backlog { max_ideas }
import ../rules/paste { Pasted }
import ../rules/points { max_points }

// A box to paste ideas into, which says what it found. `room` is how many more ideas would fit.
pub view ListField(label: Str, pasted: Pasted, room: Int) {
  <div>
    <label>
      {label}
      <textarea
        autofocus
        placeholder={"Dark mode | 5\nWork offline | 13\nCalendar sync"}
        value={draft.text}
        on.input={draft.set_text(value)}
      ></textarea>
    </label>
    <p class="found muted" class.danger={pasted.titles.size > room} role="status">
      {describe(pasted, room)}
    </p>
  </div>
}

fn describe(pasted: Pasted, room: Int) -> Text {
  count = pasted.titles.size
  if count > room {
    return "That's {count - room} too many. A list holds {max_ideas} ideas."
  }

  if count == 0 and pasted.repeat_count == 0 {
    return "One idea on each line, with any size after a tab or “|”. Bullets and numbering are taken off."
  }

  sized = pasted.sizes.count((idea, _) => idea >= current.titles.size)
  resized = pasted.count_resized(current.sizes)
  left_out = pasted.repeat_count - resized
  var found = count.with_noun("idea")
  if sized > 0 { found.add(" ({sized} with a size)") }
  if resized > 0 { found.add(", {resized.with_noun("size")} to change") }
  if left_out > 0 { found.add(", leaving out {left_out.with_noun("repeat")}") }
  if pasted.unusable_estimate_count > 0 {
    unusable = pasted.unusable_estimate_count.with_noun("estimate")
    found.add(". Can't use {unusable}, since a size is a whole number from 1 to {max_points}.")
  }

  found
}
