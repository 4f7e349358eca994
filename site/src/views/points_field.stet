// Fields for a size or a capacity. A blank one stands for none.
import ../rules/points { read_points }
import ../words { number_or_blank }

pub fn is_refused(typed: Str, most: Int) -> Bool {
  not typed.is_blank() and read_points(typed, most) is none
}

// The children go beside the field.
pub view PointsField(label: Str, edit typed: Text, most: Int, children: view() = view() {}) {
  <div class="points-field">
    <label>
      {label}
      <input
        inputmode="numeric"
        autocomplete="off"
        placeholder="None"
        aria-invalid={is_refused(@typed, most)}
        value={edit @typed}
      />
    </label>
    children()
    if is_refused(@typed, most) {
      <small class="danger" role="alert">
        "Use a whole number from 1 to {most.with_commas()}."
      </small>
    }
  </div>
}

// Changes a value that's already kept. `noun` names it on the buttons, for a screen reader.
pub view PointsForm(label: Str, noun: Str, kept: Int?, most: Int, on.save: Int?) {
  var typed = number_or_blank(kept)

  // Undo or another tab may change the value.
  task follow {
    restart on kept

    @typed = number_or_blank(kept)
  }

  <form on.submit={if not is_refused(@typed, most) { on.save(read_points(@typed, most)) }}>
    <PointsField label={label} typed={edit @typed} most={most}>
      <button
        aria-label="Set the {noun}"
        disabled={is_refused(@typed, most) or read_points(@typed, most) == kept}
      >
        "Set"
      </button>
      if kept is not none {
        <button type="button" class="ghost" aria-label="Clear the {noun}" on.click={on.save(none)}>
          "Clear"
        </button>
      }
    </PointsField>
  </form>
}
