// Asks which link to drop, when a revised answer makes a circle.
import icons { Icon }
import widgets/dialog
import ../actions
import ../current
import ../rules/answer { Answer }
import ../rules/revision { Revision }
import ../session
import ../words { sentence }
import ./answer_words { AnswerWords }
import ./ring { Ring }

pub view CircleDialog(revision: Revision) {
  <dialog.AlertDialog
    class="circle"
    aria-labelledby="circle-title"
    on.close={session.cancel_revision()}
  >
    <Choices
      key={revision.dropped_count}
      links={revision.circle()}
      is_another={revision.dropped_count > 0}
    />
    <footer>
      <button on.click={session.cancel_revision()}>"Leave everything as it was"</button>
    </footer>
  </dialog.AlertDialog>
}

view Choices(links: [Answer], is_another: Bool) {
  var pointed_at: Size? = none

  <h2 id="circle-title" tabindex="-1" autofocus>
    if is_another { "There's another circle" } else { "That makes a circle" }
  </h2>
  <p class="muted">"These {links.size} answers can't all be true. Which one should go?"</p>
  <div class="choices">
    <Ring links={links} pointed_at={@pointed_at}/>
    <ol>
      for i, link in links key i {
        <li
          class.new={i == 0}
          on.pointerenter={@pointed_at = i}
          on.pointerleave={@pointed_at = none}
        >
          <b class="count">"{i + 1}"</b>
          <p class="said">
            <AnswerWords given={link}/>
            if i == 0 { <small>"Your new answer"</small> }
          </p>
          <button
            class="small"
            aria-label="Drop: {sentence(link, current.titles)}"
            on.focus={@pointed_at = i}
            on.blur={@pointed_at = none}
            on.click={actions.drop_link(link)}
          >
            <Icon name={icons.scissors}/>"Drop"
          </button>
        </li>
      }
    </ol>
  </div>
}
