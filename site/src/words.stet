// How places, points and answers are written.
import ./rules/answer { Answer }
import ./rules/release { Release }
import ./rules/standing { Standing }

pub fn verb(it: Answer) -> Text {
  if it.is_tie { "is equal to" } else { "comes before" }
}

pub fn sentence(it: Answer, titles: [Text]) -> Text {
  "“{titles[it.first]}” {verb(it)} “{titles[it.second]}”"
}

pub fn number_or_blank(number: Int?) -> Text { "{number else return ""}" }

pub fn in_points(count: Int) -> Text { count.with_noun("point", "points") }

pub fn points_used(it: Release) -> Text { "{it.points.with_commas()} of {in_points(it.capacity)}" }

pub fn ordinal(place: Int) -> Text {
  ending = match place % 10 {
    _ if 11 <= place % 100 <= 13 => "th"
    1 => "st"
    2 => "nd"
    3 => "rd"
    else => "th"
  }

  "{place}{ending}"
}

pub fn place_range(it: Standing) -> Text {
  if it.is_settled() { ordinal(it.best) } else { "{ordinal(it.best)}–{ordinal(it.worst)}" }
}

expect [1, 2, 3, 4, 11, 13, 21, 112].map(ordinal).join(" ")
  == "1st 2nd 3rd 4th 11th 13th 21st 112th"
