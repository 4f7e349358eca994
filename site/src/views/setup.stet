// The first screen, where the list is pasted.
import icons { Icon }
import ../actions
import ../current
import ../draft
import ../history
import ../rules/backlog { Top, max_ideas }
import ../rules/knockout { estimate_questions }
import ../rules/points { Capacity, max_capacity, read_points }
import ../saving
import ../words { number_or_blank }
import ./list_field { ListField }
import ./points_field { PointsField, is_refused }

const sample: Str = embed "../sample.txt"

pub view Setup() {
  <main class="setup">
    <Pitch/>
    <ListForm/>
  </main>
}

view Pitch() {
  <div class="pitch">
    <div class="teaser" aria-hidden="true"><span>"This?"</span><span>"Or that?"</span></div>
    <h1>"Which Comes First"</h1>
    <p>"Scoring sixty ideas is hard. Choosing between two is easy."</p>
    <ul>
      <li><Icon name={icons.fast_forward}/>"You're never asked what follows from your answers."</li>
      <li>
        <Icon name={icons.trophy}/>"The questions go to the top of the list, where they matter."
      </li>
      <li>
        <Icon name={icons.lock}/>"Your list stays in this browser, so you can stop and come back."
      </li>
    </ul>
  </div>
}

view ListForm() {
  var top: Top? = current.top
  var typed_capacity = number_or_blank(current.capacity)
  live capacity = read_points(@typed_capacity, max_capacity).map(it => Capacity(it))
  live count = draft.preview.added
  live is_ready = @count >= 2
    and draft.preview.can_be_added()
    and @top is not none
    and not is_refused(@typed_capacity, max_capacity)

  <form class="sheet" on.submit={if @is_ready { actions.start(@top else return, @capacity) }}>
    if saving.is_unreadable {
      <p class="alert warning">"The list that was saved here couldn't be read."</p>
    }
    if history.can_undo {
      <button type="button" on.click={actions.undo()}>
        <Icon name={icons.undo_2}/>"Undo the last removal"
      </button>
    }
    <ListField label="Paste your ideas"/>
    <label class="top">
      "How many top places matter?"
      <input type="number" min="1" max={max_ideas} value={edit @top}/>
    </label>
    <p class="forecast muted">{forecast(@count, @top)}</p>
    <PointsField label="Release capacity" typed={edit @typed_capacity} most={max_capacity}/>
    <p class="muted">"In points, if you want to see what fits. That may take more questions."</p>
    <footer>
      <button class="primary" disabled={not @is_ready}>
        "Start comparing"<Icon name={icons.arrow_right}/>
      </button>
      if draft.text.is_blank() {
        <button type="button" on.click={draft.set_text(sample.trim())}>"Try a sample list"</button>
      }
    </footer>
  </form>
}

fn forecast(count: Size, top: Top?) -> Text {
  places = top else return "Choose from 1 to {max_ideas} places."
  if count == 1 { return "It takes two ideas to compare." }
  if count < 3 or count > max_ideas { return "The fewer places, the fewer questions." }
  pairs = count * (count - 1) / 2
  "About {estimate_questions(count, places).with_commas()} questions, out of {pairs.with_commas()} possible pairs."
}
