// How a title is tidied, and when two are the same. Pasting, renaming and comparing all go by this.
import unicode

pub fn is_same_title(a: Str, b: Str) -> Bool { key_of(a) == key_of(b) }

// Two titles have the same key if they differ only in case, spacing or invisible marks.
pub fn key_of(title: Str) -> Text { unicode.name_key(visible_part(tidy(title))) }

// Each run of spaces of any kind becomes one space. A title with nothing to see comes out empty.
pub fn tidy(title: Str) -> Text {
  unicode
    .split_where(unicode.trim(title), c => c.is_space())
    .filter(word => not unicode.trim_where(word, unicode.is_default_ignorable).is_empty())
    .join(" ")
}

// Tag characters are kept, since they say which flag an emoji is.
pub fn visible_part(text: Str) -> Text {
  var visible = ""
  for c in text.chars {
    is_tag = c is '\u{e0020}'..='\u{e007f}'
    if is_tag or not unicode.is_default_ignorable(c) { visible.push_char(c) }
  }

  visible
}
