// The list as it is now, and all that the views work out from it.
import ./rules/places { lay_out }
import ./rules/progress { measure }
import ./rules/question { Situation }
import ./rules/ranking { rank }
import ./rules/release { plan }
import ./saving
import ./session

pub live titles = saving.backlog.titles
pub live sizes = saving.backlog.sizes
pub live order = saving.backlog.order
pub live top = saving.backlog.top
pub live capacity = saving.backlog.capacity

// A short list has fewer places than were asked for.
pub live top_places = min(Int(@top), Int(@titles.size))

pub live ranking = rank(@order, @top, saving.backlog.certainties)
pub live places = lay_out(@ranking.ranked, @top_places)
pub live progress = measure(@order, @top)
pub live release = @capacity.map(it => plan(@order, @sizes, it))
pub live undecided_count = @release?.count(:may_fit) else 0

pub live turn = session.waiting.next_turn(Situation {
  order: @order,
  top: @top,
  sizes: @sizes,
  capacity: @capacity,
})
