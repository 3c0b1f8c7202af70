import test_tabs { css, open_tab }

with test_tabs

test "the invented case opens from the first screen, and Back returns there" {
  tab = open_tab("/")
  tab.click("Open the invented case")
  expect tab.texts(css(".findings")) == ["23 emails hold 26 messages: 5 missing, 1 altered."]
  tab.back()
  expect tab.is_visible("Open the invented case")
}

test "no run of clicks breaks the page" {
  set_time_limit(120s)
  tab = open_tab(
    "/?case=invented&view={each("conversations", "reading", "missing", "emails", "boilerplate")}"
  )
  tab.run_random_steps(60)
}

test "every screen fits a phone" {
  set_time_limit(120s)
  tab = open_tab("/")
  tab.resize(390, 800)
  expect not tab.overflows_horizontally(css("html"))
  for screen in Screen.all {
    tab.visit("/?case=invented&view={screen.name}")
    expect not tab.overflows_horizontally(css("html"))
  }
}
