import test_tabs { css, open_tab }

import ../helpers/pasting { add_emails }

with test_tabs

test "a source opens at the quotation that a message was rebuilt from" {
  tab = open_tab("/?case=invented")
  tab.click("Open NCS-105")
  expect tab.texts(css("dialog .who b"))
    == ["Grant Ellery", "Dana Whitlock", "Grant Ellery", "Dana Whitlock", "Tomas Reyes"]
  expect tab.has_text(css("#sought .body"), "Not this quarter.")
  expect tab.count(css("dialog .stamp")) == 1
  expect tab.texts(css("#sought .stamp, #sought .bates")) == ["Reconstructed", "NCS-104", "NCS-105"]
  tab.click(css("#sought button", text: "NCS-104"))
  expect tab.texts(css("dialog h2")) == ["NCS-104"]
  tab.press("escape")
  expect tab.count(css("dialog")) == 0
}

test "an email shows a changed quotation in its own words, and leads back to the map" {
  tab = open_tab("/?case=invented&message=NCS-109.0")
  tab.click("Open NCS-109")
  expect tab.has_text(css("dialog .quoted .body"), "It will last through harvest.")
  expect tab.texts(css("dialog .redline .bates")) == ["NCS-101"]
  tab.click(css("dialog .quoted .marks button"))
  expect tab.count(css("dialog")) == 0
  expect tab.has_text(css(".reader .body"), "It will not last through harvest.")
}

test "answers between quoted lines are shown beside their questions" {
  tab = open_tab("/?case=own&view=reading")
  add_emails(tab, ["From: Bo\nSubject: Bolts\n\n> Safe?\nNo.\n> Shipped?\nYes."])
  expect tab.has_text(css(".sheet > pre"), "> Safe?\nNo.\n> Shipped?\nYes.")
  tab.visit("/?case=invented&view=reading")
  tab.click(css(".entry .bates", text: "NCS-114"))
  expect tab.count(css(".sheet > pre")) == 0
}

test "an email shows its attachments, and strikes out the original's words" {
  tab = open_tab("/?case=invented&message=NCS-109.0")
  tab.click("Open NCS-109")
  expect tab.texts(css("dialog del")) == ["badly", "not", "before", "load"]
  tab.visit("/?case=invented&message=NCS-106.0")
  tab.click("Open NCS-106")
  expect tab.texts(css("dialog .files li")) == ["coldline-estimate.pdf", "room-4-inspection.pdf"]
}

test "going Back closes an open email" {
  tab = open_tab("/?case=invented")
  tab.click("Missing originals 5")
  tab.click("Open NCS-114")
  expect tab.count(css("dialog")) == 1
  tab.back()
  expect tab.count(css("dialog")) == 0
}
