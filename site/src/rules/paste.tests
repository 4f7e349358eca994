test "bullets, numbers, checkboxes and blank lines are taken off" {
  text = "- Search\r\n\r\n  * Export \n12. Themes\n3) Sharing\n- [ ] Tags\n•\tAudit\tlog\n-\n- [ ]"
  expect read_list(text, [])
    == Pasted { titles: ["Search", "Export", "Themes", "Sharing", "Tags", "Audit log"] }
}

test "a title that only looks as if it has a bullet is kept whole" {
  title = each("2FA", "3 new themes", "1.5x speed", "-10% churn", "[API] Limits", "2027. The plan")
  expect read_list(title, []).titles == [title]
}

test "repeats are counted and left out, whatever their case or spacing" {
  pasted = read_list("Café menu\nCAFÉ \u{a0}MENU\nsearch\nExport", ["Search"])
  expect pasted == Pasted { titles: ["Café menu", "Export"], repeat_count: 2 }
}

test "a line of invisible characters is blank too" {
  expect read_list("\u{200d}\n- \u{200d}\nSearch", []).titles == ["Search"]
}

test "no title is ever blank" (text: Text) {
  expect read_list(text, []).titles.all(title => not title.is_blank())
}

test "an unusual space or an invisible mark doesn't make another idea" {
  pasted = read_list("Dark mode\nDark\u{202f}mode\nDark mode\u{200b}\n\u{200e}", [])
  expect pasted == Pasted { titles: ["Dark mode"], repeat_count: 2 }
}
