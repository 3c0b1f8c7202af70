import test_tabs { BrowserTab, open_tab }

// Opens the page, and pastes these emails into it.
pub fn open_pile(texts: List<Text>) -> BrowserTab {
  tab = open_tab("/")
  tab.click("Add emails")
  tab.paste("Paste them here", texts.join("=====\n"))
  tab.click("Add to my pile")
  tab
}
