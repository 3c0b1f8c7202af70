import test_tabs { css, open_tab, wait }

import ../helpers/emails { ann_lee, cy_fox, from_ann, note, pat_cole }
import ../helpers/piles { read_columns }
import ../helpers/pasting { add_emails, open_pile }

with test_tabs

test "each skipped email names the one on the list that has all of it" {
  tab = open_tab("/?case=invented&view=emails")
  expect tab.count(css("tbody .bates")) == 23
  skipped = [102, 103, 107, 110, 112, 113, 115, 116, 120, 122]
  stand_ins = ["104", "104", "108", "111", "106 and NCS-114", "114", "117", "117", "121", "121"]
  expect tab.texts(css("tbody tr:not(:has(.primary)) .bates")) == skipped.map(it => "NCS-{it}")
  expect tab.texts(css("tbody tr:not(:has(.primary)) .why"))
    == stand_ins.map(it => "All of it is in NCS-{it}")
  tab.click("NCS-110")
  expect tab.texts(css("dialog h2")) == ["NCS-110"]
}

test "removing an original makes it a missing one, and removing the rest empties the pile" {
  warning = note("Ann", "9:07", "The bolts will not hold.")
  tab = open_tab("/?case=own&view=emails")
  add_emails(tab, [warning, note("Bo", "9:20", "Ship them.") + warning])
  tab.click("Select DOC-001")
  tab.click("Remove selected")
  tab.click("Cancel")
  expect tab.count(css("tbody .bates")) == 2
  tab.click("Remove selected")
  tab.click("Remove")
  expect tab.texts(css(".findings")) == ["1 email holds 2 messages: 1 missing, 0 altered."]
  tab.click("Select DOC-002")
  tab.click("Remove selected")
  tab.click("Remove")
  wait(1s)
  tab.reload()
  expect tab.is_visible("Your pile is empty")
}

test "the table sorts by when each email was sent" {
  tab = open_tab("/?case=invented&view=emails")
  tab.click("Sent")
  expect tab.texts(css("tbody .bates")).last_items(4)
    == ["NCS-123", "NCS-109", "NCS-110", "NCS-111"]
}

test "an email that was sent on someone's behalf is found by either name" {
  tab = open_pile([
    note("Pat Cole on behalf of Ann Lee", "9:07", "Hold."),
    note("Bo", "9:20", "Go."),
  ])
  tab.visit("/?case=own&view=emails")
  tab.type(css("input[type=search]"), each("Ann", "Pat"))
  wait(1s)
  expect tab.texts(css("tbody .bates")) == ["DOC-001"]
  expect tab.has_text(css("tbody"), "Ann Lee, sent by Pat Cole")
}

test "an email that two people sent on another's behalf names all three" {
  line = "{pat_cole}; {cy_fox} on behalf of {ann_lee}"
  tab = open_pile([from_ann(sender: line)])
  expect tab.texts(css(".reader .senders")) == ["From: {line}"]
  tab.click("Reading list 1")
  tab.click("Download the list")
  expect read_columns(tab.downloads()[0].text(), ["From"]) == [line]
  tab.click("All emails 1")
  expect tab.has_text(css("tbody"), "Ann Lee, sent by Pat Cole, Cy Fox")
}
