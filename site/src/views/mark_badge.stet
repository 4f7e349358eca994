import ../rules/release { Mark }

pub view MarkBadge(mark: Mark) { <span class="mark {mark.name}">{mark.label}</span> }
