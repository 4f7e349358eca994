// The tabs below the question.
import widgets/tabs
import ../commands { keep_arrows }
import ../session
import ./answers { Answers }
import ./unranked { Unranked }

type Shown = unranked | answers

pub view Details() {
  var shown = Shown.unranked

  <div class="stack" on.keydown={keep_arrows(event)}>
    <tabs.Tabs
      id="details"
      aria-label="Details"
      items={Shown.all}
      selected={@shown}
      on.select={@shown = value}
    >
      view label(tab) {
        match tab {
          :unranked => "Unranked ({session.lists.unranked.size})"
          :answers => "Answers ({session.known.answers.size})"
        }
      }
    </tabs.Tabs>
    <tabs.Panel id="details" class="stack">
      match @shown {
        :unranked => <Unranked/>
        :answers => <Answers/>
      }
    </tabs.Panel>
  </div>
}
