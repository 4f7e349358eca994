import ../session
import ../words { in_points }
import ./mark_badge { MarkBadge }

// An idea's title, which opens its sheet, and then its size and mark.
pub view IdeaLink(idea: Size) {
  <div class="entry">
    <button class="plain title" aria-haspopup="dialog" on.click={session.open_idea(idea)}>
      {session.titles[idea]}
    </button>
    if session.sizes[idea] is some(points) { <span class="size">{in_points(points)}</span> }
    if session.planned is some(release) { <MarkBadge mark={release.marks[idea]}/> }
  </div>
}
