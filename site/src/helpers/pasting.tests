// Helpers that put emails into the page, as the paralegal does.
import test_tabs { BrowserTab, open_tab }

pub fn add_emails(tab: BrowserTab, texts: List<Text>) {
  tab.click("Add emails")
  tab.paste("Paste them here", texts.join("=====\n"))
  tab.click("Add to my pile")
}

pub fn open_pile(texts: List<Text>) -> BrowserTab {
  tab = open_tab("/")
  add_emails(tab, texts)
  tab
}
