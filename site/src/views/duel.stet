// The question that's being asked.
import widgets/shortcuts { KeyCaps }
import ../current
import ../presses
import ../rules/later { Turn }
import ../session { News }
import ../sight
import ../words { ordinal, sentence }

pub view Duel(turn: Turn) {
  pair = turn.pair

  <section class="duel" aria-label="Question">
    <header>
      <h2>"Which comes first?"</h2>
      <Race/>
    </header>
    // The cards grow with their titles, so a button below them would move.
    <button
      class="ghost later"
      aria-label="Later"
      disabled={not turn.can_put_off}
      on.click={presses.on_click(event, :put_off)}
    >
      "Later"
      <KeyCaps keys="l"/>
    </button>
    <div class="cards">
      <button class="plain pick left" on.click={presses.on_click(event, :choose(:left))}>
        <span id={sight.left_title_id} class="idea" key={pair.left}>
          // This marks where the title starts, for `sight.show_question` to scroll to.
          <span id={sight.first_line_id} class="first-line"></span>
          {current.titles[pair.left]}
        </span>
        <KeyCaps keys="left"/>
      </button>
      <button
        class="plain equal"
        aria-label="They're equal"
        on.click={presses.on_click(event, :choose(:equal))}
      >
        "Equal"
        <KeyCaps keys="="/>
      </button>
      <button class="plain pick right" on.click={presses.on_click(event, :choose(:right))}>
        <span id={sight.right_title_id} class="idea" key={pair.right}>
          {current.titles[pair.right]}
        </span>
        <KeyCaps keys="right"/>
      </button>
    </div>
    <div role="status">
      if turn.was_put_off { <p class="returned">"You put this pair off earlier"</p> }
      <p class="news">
        if session.news is some(news) {
          {report(news)}
        } else {
          "Pick the one that matters more. You can change any answer later."
        }
      </p>
      <p class="sr-only">"{current.titles[pair.left]}, or {current.titles[pair.right]}?"</p>
    </div>
  </section>
}

view Race() {
  live contested = current.progress.contested_place
  live count = if @contested is none {
    current.undecided_count
  } else {
    current.progress.contender_count
  }

  <div class="race">
    if @contested is some(place) {
      <p>"{@count} left in the race for {ordinal(place)}"</p>
    } else {
      <p><b>"Deciding the release:"</b>" {@count} may fit"</p>
    }
    <span class="runners" aria-hidden="true">
      for _ in 0..@count { <i></i> }
    </span>
  </div>
}

fn report(news: News) -> Text {
  said = sentence(news.given, current.titles)
  if news.inferred_pairs == 0 { return "{said}." }
  "{said}, which settles {news.inferred_pairs.with_noun("more pair", "more pairs")}."
}
