// The release's capacity, and how much of it is taken.
import ../actions
import ../current
import ../rules/points { Capacity, max_capacity }
import ../rules/release { Mark, Release }
import ../words { points_used }
import ./mark_badge { MarkBadge }
import ./points_field { PointsForm }

pub view ReleasePanel() {
  <section class="sheet release" aria-label="Release">
    if current.release is some(release) { <Totals release={release}/> }
    <PointsForm
      label="Release capacity"
      noun="capacity"
      kept={current.capacity}
      most={max_capacity}
      on.save={actions.set_capacity(value.map(it => Capacity(it)))}
    />
  </section>
}

view Totals(release: Release) {
  <header>
    <h2>"Release"</h2>
    <p class="total">{points_used(release)}</p>
  </header>
  <progress aria-label="Points that fit" max={release.capacity} value={release.points}></progress>
  <dl class="tally">
    for mark in Mark.all {
      <div><dt><MarkBadge mark={mark}/></dt><dd>"{release.count(mark)}"</dd></div>
    }
  </dl>
}
