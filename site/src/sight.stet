// Whether the question is on the screen, and how to get it there.
import browser
import page

pub const left_title_id: Literal = "left-title"
pub const right_title_id: Literal = "right-title"
pub const first_line_id: Literal = "first-line"

// This many pixels at the edge of a title can show with no letter to be made out.
const sliver = 8.0

pub fn is_question_in_sight() -> Bool { is_in_sight(left_title_id) or is_in_sight(right_title_id) }

// The question is at the top of the page, but a short window may end above its titles. Scrolling
// to all of a long one would take Later off the screen.
pub fn show_question() {
  Window.scroll("html", 0, 0)
  Window.scroll_into_view(first_line_id)
}

fn is_in_sight(id: Str) -> Bool {
  title = page.rect(page.id_selector(id)) else return false

  // This is less than the window after a pinch, or under a keyboard.
  shown = window.visual_viewport else panic("a page that hears a key has a viewport")
  title.overlaps(page.Rect {
    x: shown.offset_left,
    y: shown.offset_top + sliver,
    width: shown.width,
    height: shown.height - 2.0 * sliver,
  })
}
