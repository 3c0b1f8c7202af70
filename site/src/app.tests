import test_tabs { css, open_tab }

with test_tabs

test "the invented case opens from the first screen, and Back returns there" {
  tab = open_tab("/")
  tab.click("Open the invented case")
  expect tab.texts(css(".findings")) == ["23 emails hold 26 messages: 5 missing, 1 altered."]
  tab.back()
  expect tab.is_visible("Open the invented case")
}
