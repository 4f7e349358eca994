import ../session
import ../words { in_points }

// An idea's title, which opens its sheet, and then its size.
pub view IdeaLink(idea: Size) {
  <div class="entry">
    <button class="plain title" aria-haspopup="dialog" on.click={session.open_idea(idea)}>
      {session.titles[idea]}
    </button>
    if session.sizes[idea] is some(points) { <span class="size">{in_points(points)}</span> }
  </div>
}
