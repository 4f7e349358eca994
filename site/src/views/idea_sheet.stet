// All about one idea: where it stands and why, with ways to size, rename, move or remove it.
import icons { Icon }
import unicode
import widgets/combobox { Combobox }
import widgets/dialog
import ../actions
import ../current
import ../rules/answer { Answer }
import ../rules/chain { shortest_chain }
import ../rules/points { Points, max_points }
import ../rules/standing { standings }
import ../rules/titles { is_same_title, tidy }
import ../session
import ../words { place_range, sentence }
import ./answer_menu { AnswerMenu }
import ./answer_words { AnswerWords }
import ./mark_badge { MarkBadge }
import ./points_field { PointsForm }

pub view IdeaSheet(idea: Size) {
  live standing = standings(current.order)[idea]
  live own = current.order.answers.filter(it => it.mentions(idea))

  <dialog.Sheet
    side={:right}
    class="idea-sheet"
    aria-labelledby="idea-title"
    on.close={session.close_idea()}
  >
    <div class="parts">
      <header>
        <hgroup>
          <h2 id="idea-title">{current.titles[idea]}</h2>
          <p>
            if @standing.is_settled() { "Settled in " } else { "Could come " } {place_range(
              @standing
            )}
          </p>
          if current.release is some(release) { <p><MarkBadge mark={release.marks[idea]}/></p> }
        </hgroup>
        <button class="ghost icon" aria-label="Close" on.click={session.close_idea()}>
          <Icon name={icons.x}/>
        </button>
      </header>
      <PointsForm
        label="Size in points"
        noun="size"
        kept={current.sizes[idea]}
        most={max_points}
        on.save={actions.set_size(idea, value.map(it => Points(it)))}
      />
      <Comparison idea={idea}/>
      <div class="own">
        <h3>"Your answers about it"</h3>
        if @own.is_empty() { <p class="muted">"It hasn't come up yet."</p> }
        <AnswerList answers={@own}/>
      </div>
      <RenameForm idea={idea}/>
      <button class="danger" on.click={actions.remove_idea(idea)}>
        <Icon name={icons.trash_2}/>"Remove this idea"
      </button>
    </div>
  </dialog.Sheet>
}

view Comparison(idea: Size) {
  var query = ""
  live others = current.order.ideas().filter(it => it != idea)
  live matches =
    @others.filter(it => unicode.lower(current.titles[it]).contains(unicode.lower(@query)))
  live chosen: Size? = @others.first_where(it => is_same_title(current.titles[it], @query))

  <div class="why">
    <label for="compared">"How does it compare with…"</label>
    <Combobox
      id="compared"
      placeholder="Another idea"
      mode={:auto_highlight}
      text={@query}
      options={@matches}
      on.input={@query = value}
      on.pick={@query = current.titles[value]}
    >
      view row(other) { {current.titles[other]} }
    </Combobox>
    if @chosen is some(other) {
      if current.order.leads(idea, other) {
        <Reasons high={idea} low={other}/>
      } else if current.order.leads(other, idea) {
        <Reasons high={other} low={idea}/>
      } else {
        <p class="verdict">"Your answers don't put these two in order."</p>
      }
    }
  </div>
}

view Reasons(high: Size, low: Size) {
  live verdict = Answer { first: high, second: low, is_tie: current.order.leads(low, high) }

  <p class="verdict">"{sentence(@verdict, current.titles)}, because you said:"</p>
  <AnswerList answers={shortest_chain(current.order, high, low)}/>
  if not @verdict.is_tie {
    <button on.click={actions.revise(@verdict.reversed())}>
      "It should be the other way round"
    </button>
  }
}

view AnswerList(answers: [Answer]) {
  <ul>
    for i, given in answers key i {
      <li>
        <p><AnswerWords given={given}/></p>
        <AnswerMenu given={given}/>
      </li>
    }
  </ul>
}

view RenameForm(idea: Size) {
  var typed: Text = current.titles[idea]
  live title = tidy(@typed)
  live is_taken =
    current.order.ideas().any(it => it != idea and is_same_title(current.titles[it], @title))
  live is_ready = not @title.is_blank() and not @is_taken and @title != current.titles[idea]

  <form on.submit={if @is_ready { actions.rename(idea, @title) }}>
    <label>"Title" <input value={edit @typed}/></label>
    <button disabled={not @is_ready}>"Rename"</button>
    if @is_taken {
      <small class="danger" role="alert">"Another idea has that title."</small>
    }
  </form>
}
