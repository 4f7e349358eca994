import ../current
import ../session
import ../words { in_points }
import ./mark_badge { MarkBadge }

// An idea's title, which opens its sheet, and then its size and mark.
pub view IdeaLink(idea: Size) {
  <div class="entry">
    <button class="plain title" aria-haspopup="dialog" on.click={session.open_idea(idea)}>
      {current.titles[idea]}
    </button>
    if current.sizes[idea] is some(points) { <span class="size">{in_points(points)}</span> }
    if current.release is some(release) { <MarkBadge mark={release.marks[idea]}/> }
  </div>
}
