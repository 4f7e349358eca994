// The ideas that haven't been put in order, each with the places that it could still take.
import ../current
import ../rules/standing { Standing }
import ../words { place_range }
import ./idea_link { IdeaLink }

pub view Unranked() {
  live all = current.ranking.unranked
  live top = current.top_places
  live so = if current.undecided_count == 0 { ", so no longer asked about" } else { "" }

  if @all.is_empty() { <p class="empty">"Every idea has been put in order."</p> }
  <Group
    heading="Could still make the top {@top}"
    ideas={@all.filter(it => it.best <= @top)}
    class="running"
  />
  <Group
    heading="Out of the top {@top}{@so}"
    ideas={@all.filter(it => it.best > @top)}
    class="out"
  />
}

view Group(heading: Str, ideas: [Standing], ...div) {
  if ideas.is_empty() { return }
  <div ...>
    <header><h3>{heading}</h3><span>"Possible places"</span></header>
    <ul>
      for it in ideas {
        <li>
          <IdeaLink idea={it.idea}/>
          <RangeBar range={it}/>
          <span class="range">{place_range(it)}</span>
        </li>
      }
    </ul>
  </div>
}

// The track runs from first place to last, and the tick marks where the top ends.
view RangeBar(range: Standing) {
  live step = 100.0 / F64(current.titles.size)

  <span class="track" aria-hidden="true">
    <span
      class="bar"
      style.left="{F64(range.best - 1) * @step}%"
      style.width="{F64(range.worst - range.best + 1) * @step}%"
    ></span>
    <span class="tick" style.left="{F64(current.top_places) * @step}%"></span>
  </span>
}
