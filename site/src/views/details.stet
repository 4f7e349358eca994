// The tabs below the question.
import widgets/tabs
import ../current
import ./answers { Answers }
import ./unranked { Unranked }

type Shown = unranked | answers

pub view Details() {
  var shown = Shown.unranked

  <div class="stack">
    <tabs.Tabs
      id="details"
      aria-label="Details"
      items={Shown.all}
      selected={@shown}
      on.select={@shown = value}
      on.keydown={keep_arrows(event)}
    >
      view label(tab) {
        match tab {
          :unranked => "Unranked ({current.ranking.unranked.size})"
          :answers => "Answers ({current.order.answers.size})"
        }
      }
    </tabs.Tabs>
    <tabs.Panel id="details" class="stack">
      match @shown {
        :unranked => <Unranked/>
        :answers => <Answers/>
      }
    </tabs.Panel>
  </div>
}

// Among the tabs the arrows move the focus, so they mustn't answer the question too.
fn keep_arrows(key: KeyEvent) {
  if key.key is "ArrowLeft" | "ArrowRight" { key.stop_propagation() }
}
