import test_tabs { BrowserTab, css, open_tab }
import ../steps { start_with }

with test_tabs

// Returns the box for ideas, on whichever screen is showing.
fn open_box(tab: BrowserTab) -> Text {
  if tab.count(css("textarea")) == 0 { tab.click("Add ideas") }
  css("textarea")
}

test "a list that's half typed outlasts a reload" {
  tab = open_tab("/")
  tab.type("Paste your ideas", "Search\nExport")
  tab.reload()
  expect tab.value("Paste your ideas") == "Search\nExport"
}

test "typed ideas stay in the box until they're in the list, whatever happens to the screen" {
  tab = if each(true, false) { open_tab("/") } else { start_with("A B", 1) }
  tab.type(open_box(tab), "Search\nExport")
  if each(true, false) {
    tab.reload()
  } else {
    titles = each(`[]`, `["X","Y"]`)
    tab.store(:local, "backlog", `{"answers":[],"top":1,"titles":` + titles + `}`)
  }

  expect tab.value(open_box(tab)) == "Search\nExport"
  tab.click(css("form .primary"))
  tab.reload()
  expect tab.texts(css(".title")).ends_with(["Search", "Export"]) and tab.value(open_box(tab)) == ""
}
