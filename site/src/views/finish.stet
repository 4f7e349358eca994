// Takes the question's place once there's nothing left to ask.
import icons { Icon }
import ../current
import ../sharing
import ../words { points_used }

pub view Finish() {
  live winners =
    current.ranking.ranked.filter(it => it.best == 1).map(it => current.titles[it.idea])

  <section class="finish" aria-label="Result">
    <span class="cup"><Icon name={icons.trophy}/></span>
    <div role="status">
      <p class="lead">
        if @winners.size == 1 { "This comes first" } else { "These come first" }
      </p>
      <h2>
        if @winners.size <= 3 { {@winners.join(" · ")} } else { "{@winners.size} equal ideas" }
      </h2>
    </div>
    <p class="summary">
      {summary(
        current.top_places,
        current.ranking.ranked.count(it => it.is_settled()),
        current.titles.size,
      )}
    </p>
    if current.release is some(release) {
      <p>
        "The release holds {release.count(:fits).with_noun("idea")}, with {points_used(release)}."
      </p>
    }
    <div class="row">
      <button class="primary" on.click={sharing.copy_ranking()}>
        <Icon name={icons.clipboard}/>"Copy the ranking"
      </button>
      <button on.click={sharing.download_ranking()}>
        <Icon name={icons.download}/>"Download CSV"
      </button>
    </div>
  </section>
}

fn summary(top: Int, settled: Int, size: Int) -> Text {
  if settled == size { return "The whole list is in order." }
  "Your top {top} is settled. Nothing that's left to ask could change it."
}
