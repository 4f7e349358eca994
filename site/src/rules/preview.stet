// What a paste would do to the list, for the page to say before and after it's added.
import ./backlog { max_ideas }
import ./paste { Pasted }
import ./points { Points }

pub data Preview {
  added: Size = 0,
  added_with_size: Int = 0,
  // Ideas that are already there, and would get a different size.
  resized: Int = 0,
  repeats_left_out: Int = 0,
  unusable_estimates: Int = 0,
  // New ideas that the list has no room for.
  too_many: Int = 0,
}

// `existing` has the size of each idea that's already in the list.
pub fn Preview.new(pasted: Pasted, existing: [Points?]) -> Preview {
  // Each size that changes takes one repeat of its title, and any other repeat is left out.
  var resized = Set<Size>(), repeats_left_out = 0
  for idea in pasted.repeats {
    is_resized =
      idea < existing.size and pasted.sizes.get(idea) is some(points) and existing[idea] != points
    if is_resized and not resized.has(idea) { _ = resized.add(idea) } else { repeats_left_out += 1 }
  }

  Preview {
    added: pasted.titles.size,
    added_with_size: pasted.sizes.count((idea, _) => idea >= existing.size),
    resized: resized.size,
    repeats_left_out,
    unusable_estimates: pasted.unusable_estimate_count,
    too_many: max(existing.size + pasted.titles.size - max_ideas, 0),
  }
}

pub fn Preview.can_be_added(self) -> Bool { (@added > 0 or @resized > 0) and @too_many == 0 }

// Whether no line has a title.
pub fn Preview.is_blank(self) -> Bool { self == Preview {} }
