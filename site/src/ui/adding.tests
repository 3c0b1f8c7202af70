import test_tabs { css, open_tab, wait }

import ../helpers/emails { note }
import ../helpers/pasting { add_emails, open_pile }

with test_tabs

const warning = note("Ann", "9:07", "The bolts will not hold.")
const reply = note("Bo", "9:20", "Ship them.") + warning
const lunch = note("Cy", "11:45", "Soup?", fields: "Subject: Lunch")

test "a paste is previewed, added and kept" {
  tab = open_tab("/")
  tab.click("Paste your own emails")
  tab.type("Paste them here", "{reply}=====\n{lunch}")
  expect tab.texts(css(".preview li")) == [
    "Bo, Mar 3, 2025 at 9:20 AM, quoting 1 earlier message",
    "Cy, Mar 3, 2025 at 11:45 AM, quoting 0 earlier messages",
  ]
  tab.click("Add to my pile")
  wait(1s)
  tab.reload()
  expect tab.texts(css(".findings")) == ["2 emails hold 3 messages: 1 missing, 0 altered."]
}

test "when the original arrives, its message is no longer reconstructed" {
  tab = open_pile([reply])
  expect tab.texts(css(".map .stamp, .map .bates")) == ["Reconstructed", "DOC-001"]
  add_emails(tab, [warning])
  expect tab.texts(css(".map .stamp, .map .bates")) == ["DOC-002", "DOC-001"]
  tab.click("Missing originals 0")
  expect tab.is_visible("Every message that's quoted was also handed over.")
}

test "an original that differs from its quotation joins the reading list" {
  tab = open_pile([reply])
  tab.click("Reading list 1")
  add_emails(tab, [warning.replace("hold", "hold at all")])
  expect tab.texts(css(".entry .bates")) == ["DOC-002", "DOC-001"]
}

test "the same paste isn't added twice" {
  tab = open_pile([reply])
  add_emails(tab, [reply, lunch])
  expect tab.is_visible("Added 1 email. 1 was in the pile already.")
}

test "text that isn't an email is refused, and a closed dialog keeps its draft" {
  tab = open_tab("/?case=own")
  expect tab.is_visible("Your pile is empty")
  tab.click("Add emails")
  tab.type("Paste them here", "Dear Bo,")
  expect tab.is_disabled("Add to my pile") and tab.is_visible(Refusal.no_header.reason)
  tab.press("escape")
  tab.click("Add emails")
  expect tab.value("Paste them here") == "Dear Bo,"
}

test "good files are added, and a bad one is named" {
  tab = open_tab("/?case=invented")
  tab.click("Add emails")
  tab.add_file("reply.eml", "message/rfc822", reply.bytes)
  tab.add_file("old.msg", "application/octet-stream", [0xd0, 0xcf, 0x11])
  tab.drop_files(css(".drop"), ["old.msg", "reply.eml"])
  expect tab.is_visible("old.msg wasn't added. {Refusal.not_text.reason}")
  tab.click("Close")
  expect tab.texts(css(".map .bates")) == ["reply.eml"]
  tab.click("Invented case")
  expect tab.has_text(css(".findings"), "23 emails")
}

test "an HTML email shows its real text, and what it strikes out" {
  tab = open_pile([
    """
      From: Ann
      Subject: Bolts
      Content-Type: multipart/alternative; boundary=cut

      --cut

      This message needs an HTML viewer.
      --cut
      Content-Type: text/html

      The price is <s>$40</s> $55.
      --cut--
      """,
  ])
  tab.click("Reading list 1")
  expect tab.texts(css(".paper .body"))
    == ["This message needs an HTML viewer. The price is [struck: $40] $55."]
}

test "two tabs add to one pile" {
  (first, second) = (open_tab("/"), open_tab("/"))
  first.click("Add emails")
  first.type("Paste them here", reply)
  add_emails(second, [warning])
  first.click("Add to my pile")
  wait(1s)
  expect first.texts(css(".map .bates")) == ["DOC-001", "DOC-002"]
  expect second.texts(css(".map .bates")) == ["DOC-001", "DOC-002"]
}
