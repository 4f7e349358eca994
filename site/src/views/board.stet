// The ranking so far.
import icons { Icon }
import ../actions
import ../current
import ../rules/backlog { Top }
import ../rules/places { Place }
import ../words { ordinal }
import ./idea_link { IdeaLink }

pub view Board() {
  live top = current.top_places
  live lower = current.places.filter(it => it.number > @top)

  <div class="board">
    <header>
      <h2>"Top {@top}"</h2>
      <Resize label="One less place" to={@top - 1}><Icon name={icons.minus}/></Resize>
      <Resize label="One more place" to={@top + 1}><Icon name={icons.plus}/></Resize>
      <p class="muted">"{current.progress.settled_places} of {@top} settled"</p>
    </header>
    <progress
      aria-label="Places settled"
      max={@top}
      value={current.progress.settled_places}
    ></progress>
    <Places label="Top places" places={current.places.filter(it => it.number <= @top)}/>
    if not @lower.is_empty() {
      <h3>"Also certain"</h3>
      <Places label="Lower places" places={@lower} class="lower"/>
    }
    <p class="hint muted">"Open any idea to see why it stands where it does."</p>
    <dl>
      <div><dt>"You answered"</dt><dd>{pairs(current.progress.answered_pairs)}</dd></div>
      <div><dt>"Worked out for you"</dt><dd>{pairs(current.progress.inferred_pairs)}</dd></div>
    </dl>
  </div>
}

view Resize(label: Str, to: Int, children: view()) {
  <button
    class="ghost icon small"
    aria-label={label}
    data-tip={label}
    disabled={not (1 <= to <= current.titles.size)}
    on.click={actions.set_top(Top.of(to) else return)}
  >
    children()
  </button>
}

view Places(label: Str, places: [Place], ...ol) {
  <ol aria-label={label} ...>
    for place in places {
      <li class="place" class.settled={place.is_settled()} class.first={place.number == 1}>
        <span class="medal">"{place.number}"</span>
        <div class="holders">
          for idea in place.ideas { <IdeaLink idea={idea}/> }
          if place.ideas.is_empty() { <span class="muted">"Still open"</span> }
        </div>
        if place.worst is some(worst) and worst > place.number {
          <small>
            if place.ideas.size > 1 { "tied, and " <br/> }
            "may fall to {ordinal(worst)}"
          </small>
        } else if place.ideas.size > 1 {
          <small>"tied"</small>
        }
      </li>
    }
  </ol>
}

fn pairs(count: Int) -> Text { count.with_noun("pair", "pairs") }
