// Things that a person does, for the page tests to share.
import test_tabs { BrowserTab, css, open_tab }

pub fn start_with(list: Str, top: Int) -> BrowserTab {
  tab = open_tab("/")
  tab.type("Paste your ideas", list.replace(" ", "\n"))
  tab.type("How many top places matter?", "{top}")
  tab.click("Start comparing")
  tab
}

pub fn unranked_titles(tab: BrowserTab) -> List<Text> {
  tab.texts(css(".running .title, .out .title"))
}
