// The page's state. Every change to the backlog goes through here, and is saved at once.
import storage
import ./rules/backlog { Backlog, Top }
import ./rules/ranking { rank }

live saved = storage.slot("backlog", Backlog())

pub live titles = @saved.value.titles
pub live known = @saved.value.order
pub live top = @saved.value.top
pub live lists = rank(@known, @top)
pub live is_unreadable = @saved.is_unreadable

// A short list has fewer places than were asked for.
pub live top_places = min(Int(@top), Int(@titles.size))

pub fn start(new_titles: [Text], places: Top) {
  change((edit it) => {
    it.add_ideas(new_titles)
    it.set_top(places)
  })
}

fn change(make_change: fn(edit Backlog)) {
  var changed = copy @saved.value
  make_change(edit changed)
  @saved.set(changed)
}
