import ./paste { Pasted, read_list }

test "an unusual space or an invisible mark doesn't make another idea" {
  pasted = read_list("Dark mode\nDark\u{202f}mode\nDark mode\u{200b}\n\u{200e}", [])
  expect pasted == Pasted { titles: ["Dark mode"], repeats: [0, 0] }
}

fn characters(is_wanted: fn(Char) -> Bool) -> List<Char> {
  List.filled_by(0x10000, code => code).filter_map(code => Char.of(code)).filter(is_wanted)
}

test "every kind of space reads as one space" {
  for c in characters(c => c.is_space() and c != '\n') {
    expect read_list("{c}-{c}Dark{c}{c}mode{c}\n{c}", []).titles == ["Dark mode"]
    expect read_list("Dark mode", ["Dark{c}mode"]).titles.is_empty()
    expect is_same_title("Dark{c}mode", "Dark mode")
  }
}

test "no invisible character makes a title, or tells two apart" {
  for c in characters(unicode.is_default_ignorable) {
    pasted = read_list("Dark mode\n{c}Da{c}rk {c} mode {c}\n{c} {c}\n{c}- Dark mode\n[ ]{c}", [])
    expect pasted == Pasted { titles: ["Dark mode"], repeats: [0, 0] }
    expect is_same_title("Dark mode{c}", "Dark mode")
  }
}

test "emoji keep their invisible parts, which tell some flags apart" {
  england = "🏴\u{e0067}\u{e0062}\u{e0065}\u{e006e}\u{e0067}\u{e007f}"
  wales = "🏴\u{e0067}\u{e0062}\u{e0077}\u{e006c}\u{e0073}\u{e007f}"
  titles: List<Text> = [england, wales, "👩\u{200d}💻 ❤\u{fe0f}"]
  expect read_list(titles.join("\n"), []).titles == titles
}
