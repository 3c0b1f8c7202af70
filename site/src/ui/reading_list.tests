import test_tabs { css, open_tab, wait }

import ../helpers/emails { bo_kim, cy_fox, from_ann, from_bo, from_cy, from_diane, refusal }
import ../helpers/pasting { open_pile }

with test_tabs

const address = "/?case=invented&view=reading"

// Worked out by hand: the last email of each branch, and those with a file or a blind copy.
const expected = [101, 104, 105, 106, 108, 109, 111, 114, 117, 118, 119, 121, 123]

test "the list has the emails that need reading, each with its reasons" {
  tab = open_tab(address)
  expect tab.texts(css(".tally h2")) == ["13 of 23 emails to read"]
  expect tab.texts(css(".entry .bates")) == expected.map(number => "NCS-{number}")
  expect tab.texts(css(".entry:nth-of-type(-n+2) small")) == [
    "Its words were changed in a later quotation",
    "Carries room-4-inspection.pdf",
    "Shows a blind copy to dwhitlock@homemail.example",
    "Quotes a missing message from Grant Ellery",
  ]
  expect tab.texts(css(".entry:nth-of-type(6) small"))
    == ["Carries room-4-inspection.pdf", "Quotes Tomas Reyes with different words"]
}

test "reading goes through the whole list" {
  tab = open_tab(address)
  for i, number in expected {
    expect tab.texts(css(".done, .paper h2")) == ["{i} read, {13 - i} to go", "NCS-{number}"]
    tab.click("Mark as read and go on")
    wait(1s)
  }

  expect tab.is_visible("That's the whole list.")
  tab.click("I have read NCS-108")
  expect tab.texts(css(".done, .paper h2")) == ["12 read, 1 to go", "NCS-108"]
}

test "a double click ticks off just one email" {
  tab = open_tab(address)
  tab.double_click("Mark as read and go on")
  expect tab.texts(css(".done")) == ["1 read, 12 to go"]
}

test "a passage is marked as already read only if its words are the same" {
  tab = open_tab(address)
  tab.click("Mark as read and go on")
  expect tab.texts(css(".seen")) == ["Already read in NCS-101"]
  tab.click(css(".entry .bates", text: "NCS-109"))
  expect tab.count(css(".seen")) == 0 and tab.is_visible("Words changed")
}

test "words that were taken for a header are shown, and aren't marked as already read" {
  doctored = refusal(subject: "Bolts\nImportance: shred the test report")
  tab = open_pile([
    refusal(),
    from_bo() + doctored,
    from_cy(clock: "9:30 AM") + from_bo() + refusal(),
  ])
  tab.click("Reading list 2")
  expect tab.texts(css(".entry .bates, .entry small")) == [
    "DOC-003",
    "Its text is nowhere else on the list",
    "DOC-002",
    "A header in it says “Importance: shred the test report”",
  ]
  expect tab.count(css(".extra-field")) == 0
  tab.click("Mark as read and go on")
  expect tab.texts(css(".quoted .extra-field")) == ["Importance: shred the test report"]
  expect tab.texts(css(".layer:has(.seen) .body")) == ["Shipping now."]
}

test "ticks from two tabs add up, and outlast a reload" {
  (first, second) = (open_tab(address), open_tab(address))
  first.click("I have read NCS-104")
  second.click("I have read NCS-105")
  first.reload()
  expect first.texts(css(".done")) == ["2 read, 11 to go"]
}

test "the download accounts for every email" {
  tab = open_tab(address)
  tab.click("Download the list")
  [file] = tab.downloads() else panic("there's one download")
  expect file.name == "reading-list.csv" and file.text().lines().size == 24
}

test "an email is listed for a lawyer whom its quotation leaves out" {
  copied = refusal(subject: "Bolts\nCc: Gil Roth <groth@law.example>")
  tab = open_pile([copied, from_bo() + refusal()])
  tab.click("Reading list 2")
  expect tab.texts(css(".findings, .entry .bates, .entry small")) == [
    "2 emails hold 2 messages: 0 missing, 0 altered.",
    "DOC-001",
    "A quotation in DOC-002 leaves out Gil Roth <groth@law.example>",
    "DOC-002",
    "Its text is nowhere else on the list",
  ]
}

test "an email that has all three reasons never to be skipped gives them in order" {
  to = "{bo_kim}; {cy_fox}"
  tab = open_pile([
    from_ann(to: to),
    from_bo() + from_ann(to: to, text: "Ship the bolts."),
    from_cy() + from_ann(clock: "9:08 AM", to: to, text: "Approved."),
    from_diane() + from_ann(),
  ])
  tab.click("Reading list 4")
  expect tab.texts(css(".findings, #entry-0 .bates, #entry-0 small")) == [
    "4 emails hold 5 messages: 1 missing, 1 altered.",
    "DOC-001",
    "Its words were changed in a later quotation",
    "It may have been altered in a quotation in DOC-003",
    "A quotation in DOC-004 leaves out {cy_fox}",
  ]
}
