// The question that's being asked.
import widgets/shortcuts { KeyCaps }
import ../rules/question { Question }
import ../session { Choice, News }
import ../words { ordinal, sentence }

pub view Duel(pair: Question) {
  <section class="duel" aria-label="Question">
    <header>
      <h2>"Which comes first?"</h2>
      <Race/>
    </header>
    <div class="cards">
      <button class="plain pick left" on.click={click(event, :left)}>
        <span class="idea" key={pair.left}>{session.titles[pair.left]}</span>
        <KeyCaps keys="left"/>
      </button>
      <button class="plain equal" aria-label="They're equal" on.click={click(event, :equal)}>
        "Equal"
        <KeyCaps keys="="/>
      </button>
      <button class="plain pick right" on.click={click(event, :right)}>
        <span class="idea" key={pair.right}>{session.titles[pair.right]}</span>
        <KeyCaps keys="right"/>
      </button>
    </div>
    <div role="status">
      <p class="news">
        if session.news is some(news) {
          {report(news)}
        } else {
          "Pick the one that matters more. You can change any answer later."
        }
      </p>
      <p class="sr-only">"{session.titles[pair.left]}, or {session.titles[pair.right]}?"</p>
    </div>
  </section>
}

view Race() {
  live contested = session.figures.contested_place
  live count = if @contested is none {
    session.undecided_count
  } else {
    session.figures.contender_count
  }

  <div class="race">
    if @contested is some(place) {
      <p>"{@count} left in the race for {ordinal(place)}"</p>
    } else {
      <p><b>"Deciding the release:"</b>" {@count} may fit"</p>
    }
    <span class="runners" aria-hidden="true">
      for _ in 0..@count { <i></i> }
    </span>
  </div>
}

// The second half of a double click would answer a question that nobody has read.
fn click(event: PointerEvent, choice: Choice) {
  if event.click_count != 2 { session.choose(choice) }
}

fn report(news: News) -> Text {
  said = sentence(news.given, session.titles)
  if news.inferred_pairs == 0 { return "{said}." }
  "{said}, which settles {news.inferred_pairs.with_noun("more pair", "more pairs")}."
}
