import test_tabs { css, open_tab }

import ./helpers/pasting { open_pile }

with test_tabs

test "the invented case opens from the first screen, and Back returns there" {
  tab = open_tab("/")
  tab.click("Open the invented case")
  expect tab.texts(css(".findings")) == ["23 emails hold 26 messages: 5 missing, 1 altered."]
  tab.back()
  expect tab.is_visible("Open the invented case")
}

test "no run of clicks breaks the page" {
  set_time_limit(120s)
  tab = open_tab(
    "/?case=invented&view={each("conversations", "reading", "missing", "emails", "boilerplate")}"
  )
  tab.run_random_steps(60)
}

test "every screen fits a phone" {
  set_time_limit(120s)
  tab = open_tab("/")
  tab.resize(390, 800)
  expect not tab.overflows_horizontally(css("html"))
  for screen in Screen.all {
    tab.visit("/?case=invented&view={screen.name}")
    expect not tab.overflows_horizontally(css("html"))
  }
}

const readme_example = """
  From: Ann Lee <alee@acme.example>
  Sent: March 3, 2025 9:07 AM
  To: Bo Kim
  Subject: Bolts

  Hold the bolts.
  =====
  From: Bo Kim <bkim@acme.example>
  Sent: March 3, 2025 11:00 AM
  To: Cy Fox
  Subject: FW: Bolts

  Shipping now.

  On March 3, 2025 at 9:07 AM, Ann Lee wrote:
  > Ship the bolts.
  =====
  From: Bo Kim <bkim@acme.example>
  Sent: March 3, 2025 12:15 PM
  To: Cy Fox
  Subject: RE: Bolts

  Too late.

  On March 3, 2025 at 11:30 AM, Cy Fox wrote:
  > They failed the test.
  >
  > On March 3, 2025 at 11:00 AM, Bo Kim wrote:
  >> Shipping now.
  >>
  >> On March 3, 2025 at 9:07 AM, Ann Lee wrote:
  >>> Ship the bolts.
  """

test "the example in README.md works as it's shown" {
  tab = open_pile([readme_example])
  expect tab.texts(css(".findings")) == ["3 emails hold 4 messages: 1 missing, 1 altered."]
  tab.click("Reading list 2")
  expect tab.texts(css(".entry .bates, .entry small")) == [
    "DOC-001",
    "Its words were changed in a later quotation",
    "Its text is nowhere else on the list",
    "DOC-003",
    "Its text is nowhere else on the list",
    "Quotes a missing message from Cy Fox",
    "Quotes Ann Lee with different words",
  ]
  tab.click("All emails 3")
  expect tab.texts(css("tbody tr:not(:has(.primary)) :is(.bates, .why)"))
    == ["DOC-002", "All of it is in DOC-003"]
  tab.click("Missing originals 1")
  expect tab.texts(css(".original .stamp, .original .body"))
    == ["Reconstructed", "They failed the test."]
  expect tab.texts(css(".draft"))[0]
    .ends_with("1. The email from Cy Fox, Mar 3, 2025 at 11:30 AM. Reconstructed from DOC-003.")
}
