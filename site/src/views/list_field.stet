import ../rules/backlog { max_ideas }
import ../rules/paste { Pasted }
import ../session

// A box to paste ideas into, which says what it found. `room` is how many more ideas would fit.
pub view ListField(label: Str, pasted: Pasted, room: Int) {
  <div>
    <label>
      {label}
      <textarea
        autofocus
        placeholder={"Dark mode\nWork offline\nCalendar sync"}
        value={session.typed}
        on.input={session.set_typed(value)}
      ></textarea>
    </label>
    <p class="found muted" class.danger={pasted.titles.size > room} role="status">
      {describe(pasted, room)}
    </p>
  </div>
}

fn describe(pasted: Pasted, room: Int) -> Text {
  count = pasted.titles.size
  if count > room {
    return "That's {count - room} too many. A list holds {max_ideas} ideas."
  }

  ideas = count.with_noun("idea", "ideas")
  if pasted.repeat_count > 0 {
    return "{ideas}, leaving out {pasted.repeat_count.with_noun("repeat", "repeats")}"
  }

  if count == 0 { "One idea on each line. Bullets and numbers are taken off." } else { ideas }
}
