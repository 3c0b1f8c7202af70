import csv
import test_tabs { BrowserTab, css, open_tab, role, wait }

import ../helpers/boilerplate_samples { asked, asked_again, banner, notice, with_follow_up }
import ../helpers/emails { from_ann, from_bo }
import ../helpers/piles { read_columns }
import ../helpers/pasting { add_emails, open_pile }

with test_tabs

const address = "/?case=own&view=boilerplate"

fn open_switches(texts: List<Text>) -> BrowserTab {
  tab = open_pile(texts)
  tab.click("Boilerplate 0")
  tab
}

fn add_phrase(tab: BrowserTab, text: Str) {
  tab.paste("A phrase to set aside", text)
  tab.click("Add phrase")
}

fn findings(tab: BrowserTab) -> Text { tab.texts(css(".findings"))[0] }

test "each kind has a switch, an example and a count, and the findings follow at once" {
  tab = open_switches([from_ann(text: asked), from_bo() + from_ann(text: asked_again)])
  expect tab.texts(css(".offer label, .offer samp, .offer .count")) == [
    "Repeated links", "cy@bolt.example<mailto:cy@bolt.example>", "1 email",
    "Picture marks", "[cid:image001.png@01DB8C3A]", "1 email",
    "Curly quotes", "Don’t", "1 email",
  ]
  for title in ["Repeated links", "Picture marks", "Curly quotes"] {
    expect findings(tab) == "2 emails hold 2 messages: 0 missing, 1 altered."
    expect not tab.is_checked(title)
    tab.click(title)
  }

  expect findings(tab) == "2 emails hold 2 messages: 0 missing, 0 altered."
  expect tab.is_visible("Reading list 1") and tab.is_visible("Boilerplate 3")
}

test "a suggested phrase brings a withheld email into the request" {
  tab = open_switches(with_follow_up())
  expect findings(tab) == "4 emails hold 4 messages: 0 missing, 1 altered."
  expect tab.texts(css(".suggested label, .suggested .count")) == ["“{notice.trim()}”", "4 emails"]
  tab.click("“{notice.trim()}”")
  expect findings(tab) == "4 emails hold 5 messages: 1 missing, 0 altered."
  tab.click("Missing originals 1")
  expect tab.has_text(css(".draft"), "10:07 AM, “RE: Bolts”. Reconstructed from DOC-002.")
}

test "a typed phrase starts on, and can be switched off or removed" {
  tab = open_switches([from_ann(), from_ann(text: "{banner}\nHold the bolts.")])
  add_phrase(tab, banner)
  expect tab.is_checked("“{banner}”") and tab.value("A phrase to set aside") == ""
  expect findings(tab) == "2 emails hold 1 message: 0 missing, 0 altered."
  if each(false, true) {
    tab.click("“{banner}”")
    expect tab.texts(css(".typed label.phrase, .typed .count")) == ["“{banner}”", "1 email"]
    expect findings(tab) == "2 emails hold 2 messages: 0 missing, 0 altered."
  }

  tab.click("Remove “{banner}”")
  expect tab.count(css(".offer")) == 0
  expect findings(tab) == "2 emails hold 2 messages: 0 missing, 0 altered."
}

test "a blank phrase is refused" {
  tab = open_switches([from_ann()])
  add_phrase(tab, " \n ")
  expect tab.texts(role(:alert)) == ["A phrase can't be blank. Type or paste its words."]
  expect tab.count(css(".offer")) == 0
}

test "a switch applies to emails that are added later" {
  tab = open_switches([from_ann(text: "Hold the bolts.\nACME000101")])
  tab.click("Page stamps ACME")
  add_emails(tab, [from_bo() + from_ann(text: "Hold the bolts.\nACME000102")])
  expect findings(tab) == "2 emails hold 2 messages: 0 missing, 0 altered."
  expect tab.texts(css(".count")) == ["2 emails"]
}

test "and outlasts an emptied pile" {
  warned = from_ann(text: "{banner}\n\nHold the bolts.")
  tab = open_switches([warned])
  add_phrase(tab, banner)
  for step in ["All emails 1", "Select DOC-001", "Remove selected", "Remove"] { tab.click(step) }

  wait(1s)
  tab.reload()
  tab.click("Paste your own emails")
  tab.paste("Paste them here", warned)
  tab.click("Add to my pile")
  expect card_and_row(tab) == ("Hold the bolts.", [], "Hold the bolts.|Boilerplate set aside")
}

test "each pile has its own switches, and two tabs' choices add up and outlast a reload" {
  first = open_switches([from_ann()])
  second = open_tab(address)
  add_phrase(first, "One.")
  add_phrase(second, "Two.")
  first.visit("/?case=invented&view=boilerplate")
  expect first.is_visible("Boilerplate 0")
  add_phrase(first, "Three.")
  second.reload()
  expect second.texts(css(".offer label, .count")) == ["“One.”", "0 emails", "“Two.”", "0 emails"]
  first.reload()
  expect first.texts(css(".offer label")) == ["“Three.”"] and first.is_checked("“Three.”")
}

test "set-aside text shows in place, dimmed, wherever a message does" {
  tab = open_switches(with_follow_up())
  add_phrase(tab, notice)
  tab.click("Missing originals 1")
  expect tab.texts(css(".original .stamp, .original .set-aside, .original .sources button"))
    == ["Reconstructed", notice.trim(), "DOC-002"]
  expect tab.texts(css(".original .body"))[0].starts_with("Release them today.")
  tab.click("Open DOC-002")
  expect tab.texts(css("dialog .set-aside")) == [notice.trim()]
  tab.click(css("dialog .quoted .to-map"))
  expect tab.texts(css(".reader .set-aside, .message-card .set-aside"))
    == [notice.trim().first_chars(69), notice.trim()]
}

test "just what's set aside is dimmed, in text that's reflowed or isn't ASCII" {
  text = "{each("", "\u{feff}")}{"é".repeat(60)}\nACME000101\nLOT004471\nDon’t [cid:a]ship."
  tab = open_switches([from_ann(text: text)])
  for title in ["Page stamps ACME", "Picture marks", "Curly quotes"] { tab.click(title) }

  tab.click("Reading list 1")
  expect tab.texts(css(".body .set-aside")) == ["ACME000101", "’", "[cid:a]"]
}

// What the card reads, what's dimmed on it, and the chronology's Text and Notes.
fn card_and_row(tab: BrowserTab) -> (Text, List<Text>, Text) {
  tab.click("Conversations 1")
  tab.click("Download the chronology")
  download = tab.downloads().last()?.text() else panic("it was downloaded")
  (
    tab.texts(css(".opening"))[0],
    tab.texts(css(".opening .set-aside")),
    read_columns(download, ["Text", "Notes"])[0],
  )
}

test "a card and the chronology begin after a banner, which choosing the card still shows" {
  tab = open_pile([from_ann(text: "{banner}\n\nHold the bolts.")])
  expect card_and_row(tab) == ("{banner} Hold the bolts.", [], "{banner} Hold the bolts.|")
  tab.click("Boilerplate 0")
  add_phrase(tab, banner)
  expect card_and_row(tab) == ("Hold the bolts.", [], "Hold the bolts.|Boilerplate set aside")
  tab.click(css(".message-card"))
  expect tab.texts(css(".reader .set-aside")) == [banner]
}

test "a card that has nothing but a banner shows it, dimmed" {
  tab = open_switches([from_ann(text: banner)])
  add_phrase(tab, banner)
  expect card_and_row(tab) == (banner, [banner], "|Boilerplate set aside")
}

test "a card keeps an opening quote, and dims what's set aside further on" {
  text = "{banner}\n\u{200b}\u{a0}\nACME000101\n{notice}\n[cid:é] “Dée” says[cid:b] no."
  tab = open_switches([each(from_ann(text: text), from_bo() + from_ann(text: text))])
  for title in ["Page stamps ACME", "Picture marks", "Curly quotes"] { tab.click(title) }

  for phrase in [banner, notice] { add_phrase(tab, phrase) }

  // A character of no width is compared, but is no word for a card to begin at.
  row = "\u{200b} \"Dée\" says no.|Boilerplate set aside"
  expect card_and_row(tab) == ("“Dée” says[cid:b] no.", ["“", "”", "[cid:b]"], row)
}

test "what's set aside isn't among the changed words" {
  tab = open_switches([
    from_ann(text: "Hold this lot:\nLOT004471\nACME000101"),
    from_bo() + from_ann(text: "Hold this lot:\nCONFIDENTIAL ACME000102\nLOT004417"),
  ])
  tab.click("Page stamps ACME")
  tab.click("Conversations 1")
  expect tab.texts(css(".reader del, .reader ins")) == ["LOT004471", "LOT004417"]
  tab.click(css(".redline button"))
  expect tab.texts(css("dialog del, dialog ins")) == ["LOT004471", "LOT004417"]
}

fn found_by(tab: BrowserTab, search: Str) -> List<Text> {
  tab.type("Search the messages", search)
  tab.texts(css(".index b"))
}

test "a search finds a banner that only the second copy has" {
  tab = open_switches([from_ann(), from_ann(text: "{banner}\nHold the bolts.")])
  add_phrase(tab, banner)
  tab.click("Conversations 1")
  expect found_by(tab, "outside the firm") == ["Bolts"]
  expect found_by(tab, "inside the firm").is_empty()
}

test "and the words and people of a missing message that a switch matches to an email" {
  quotation = from_ann(text: "Hold.{notice}").replace("9:07", "9:08").replace("To: Bo", "To: Zed")
  tab = open_switches([from_ann(text: "Hold."), from_bo() + quotation])
  expect findings(tab) == "2 emails hold 3 messages: 1 missing, 0 altered."
  add_phrase(tab, notice)
  expect findings(tab) == "2 emails hold 2 messages: 0 missing, 0 altered."
  tab.click("Conversations 1")
  expect found_by(tab, each("Zed Kim", "Hold. This message")) == ["Bolts"]
}

// All that the reading list, the table of emails, the request and the download say.
fn answers(tab: BrowserTab) -> List<Text> {
  var said = List<Text>()
  for screen in ["missing", "emails", "reading"] {
    tab.visit("/?case=own&view={screen}")
    said.push(tab.screen())
  }

  tab.click("Download the list")
  said + [tab.downloads().last()?.text() else panic("it was downloaded")]
}

test "switching keeps her ticks, outlasts a reload, and can be undone" {
  tab = open_pile([from_ann(text: asked), from_bo() + from_ann(text: asked_again)])
  tab.click("Reading list 2")
  tab.click("I have read DOC-002")
  expect tab.count(css(".switches")) == 0
  at_first = answers(tab)

  kinds = ["Repeated links", "Picture marks", "Curly quotes"]
  tab.click("Boilerplate 0")
  for title in kinds { tab.click(title) }

  tab.reload()
  expect kinds.all(title => tab.is_checked(title))
  expect csv.rows(answers(tab)[3], ',')[1..].map(row => row[4..].join("|")) == [
    "To read|Its text is nowhere else on the list|Repeated links; Picture marks; Curly quotes",
    "Skip|All of it is in DOC-002, apart from boilerplate|",
  ]
  expect tab.is_checked("I have read DOC-002") and tab.count(css(".switches")) == 1

  tab.click("3 switches are on")
  for title in kinds { tab.click(title) }

  expect answers(tab) == at_first and tab.is_checked("I have read DOC-002")
}

test "a passage isn't marked as already read while it has a phrase that she hasn't seen" {
  tab = open_switches([from_ann(text: "Hold the bolts.{notice}"), from_bo() + from_ann()])
  add_phrase(tab, notice)
  tab.click("Reading list 2")
  (ticked, seen) = each(("DOC-002", 0), ("DOC-001", 1))
  tab.click("I have read {ticked}")
  expect tab.count(css(".seen")) == seen
}
