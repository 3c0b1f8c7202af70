import test_tabs { BrowserTab, css, open_tab }

import ../helpers/emails { ann_lee, from_ann, from_bo, lunch, pat_cole }
import ../helpers/piles { read_columns }
import ../helpers/pasting { open_pile }

with test_tabs

test "each conversation is listed with what's wrong in it" {
  tab = open_tab("/?case=invented")
  expect tab.texts(css(".index small")) == [
    "12 messages, 2 missing, 1 altered",
    "4 messages, 1 missing",
    "6 messages, 1 missing",
    "3 messages, 1 missing",
    "1 message",
  ]
}

test "the map joins each message to its parent, and labels the reconstructed one" {
  tab = open_tab("/?case=invented")
  tab.click(css(".index b", text: "Space for the pear harvest"))
  expect tab.texts(css(".map .bates, .map .stamp"))
    == ["NCS-115", "NCS-116", "Reconstructed", "NCS-117", "NCS-118", "NCS-119"]
  expect tab.texts(css(".arrival > span")) == ["forward", "reply", "reply", "reply", "reply"]
  expect tab.texts(css(".joined, .left-off")) == ["+ 2 people"]
  expect tab.attribute(css(".map > svg > path.forward"), "d") == "M14 92V136"
  expect tab.attribute(css(".map > svg > path:nth-of-type(4)"), "d")
    == "M184 46H202Q216 46 216 60V136"
  expect tab.attribute(css(".map > svg > path:nth-of-type(5)"), "d") == "M216 228V272"
}

test "the map marks who joined, who was left off and what was altered" {
  tab = open_tab("/?case=invented")
  expect tab.texts(css(".joined, .left-off")) == [
    "+ Grant Ellery",
    "− Tomas Reyes",
    "+ dwhitlock@homemail.example",
    "− Grant Ellery",
    "+ Helen Marsh",
    "+ Marian Voss",
  ]
  expect tab.texts(css(".message-card:has(mark) .bates")) == ["NCS-101"]
}

test "a search leads to the message that has the words, even across a line break" {
  tab = open_tab("/?case=invented")
  tab.type("Search the messages", "same on the PHONE")
  tab.click(css(".index button"))
  expect tab.texts(css(".map [aria-current] b, .map [aria-current] .stamp"))
    == ["Owen Pike", "Reconstructed"]
  tab.type("Search the messages", "zebra")
  expect tab.is_visible("No message has those words.")
}

test "a search finds a subject however it's spaced" {
  tab = open_pile([from_ann(subject: "Bolts.  Urgent")])
  tab.type("Search the messages", "Bolts. Urgent")
  expect tab.count(css(".index li")) == 1
}

test "an email shows everyone in its From line, and a search finds each" {
  (written, shown) = each(
    ("{pat_cole} on behalf of {ann_lee}", "{pat_cole} on behalf of {ann_lee}"),
    ("\"{ann_lee}\" <pat@evil.example>", "{ann_lee} <pat@evil.example>"),
  )
  tab = open_pile([from_ann(sender: written)])
  expect tab.texts(css(".reader .senders")) == ["From: {shown}"]
  tab.type("Search the messages", each("Ann", "Pat"))
  expect tab.count(css(".index li")) == 1
}

test "the lines that lead to the central message stand out" {
  tab = open_tab("/?case=invented&message=NCS-102.0")
  expect tab.attribute(css("path.on-trail"), "d") == "M14 92V136"
}

fn download_chronology(tab: BrowserTab) -> Text {
  tab.click("Download the chronology")
  file = tab.downloads().last() else panic("it was downloaded")
  expect file.name == "chronology.csv"
  file.text()
}

test "the chronology has the whole pile, whatever is skipped or searched for" {
  tab = open_pile([
    "Bates: ACME002\n{from_bo()}{from_ann()}",
    "Bates: ACME003\n{lunch()}",
    "Bates: ACME001\n{from_ann()}",
  ])
  expect tab.is_visible("Reading list 2")
  download = download_chronology(tab)
  expect read_columns(download, ["Source", "Text"])
    == ["ACME001|Hold the bolts.", "ACME003|Lunch is at noon.", "ACME002|Shipping now."]

  (search, found) = each(("lunch", 1), ("zebra", 0))
  tab.type("Search the messages", search)
  expect tab.count(css(".index li")) == found
  expect download_chronology(tab) == download and tab.downloads().size == 2
}

test "the invented case's chronology labels each of its missing messages" {
  sources = read_columns(download_chronology(open_tab("/?case=invented")), ["Source"])
  expect (sources.size, sources.count(it => it.starts_with("Reconstructed from NCS-"))) == (26, 5)
}
