import test_tabs { css, open_tab }

import ../helpers/emails {
  ann_lee, answer, bo_kim, cy_fox, diane_ray, from_ann, from_bo, from_cy, gmail_quotation, lunch,
  refusal,
}
import ../helpers/pasting { open_pile }

with test_tabs

test "a reconstructed message is labeled, and points to its sources" {
  tab = open_tab("/?case=invented")
  expect tab.texts(css(".envelope .stamp")) == ["Reconstructed"]
  expect tab.texts(css(".who > *"))
    == ["Grant Ellery", "Aug 11, 2025 at 6:05 PM", "To: Dana Whitlock"]
  expect tab.has_text(css(".reader .body"), "Run it until it breaks.")
  expect tab.texts(css(".absence button")) == ["NCS-104", "NCS-105"]
  expect tab.texts(css(".note")) == ["Left off here: Tomas Reyes"]
}

test "links lead from message to message, and Back retraces them" {
  tab = open_tab("/?case=invented")
  tab.click(css(".links small", text: "Replies to"))
  expect tab.count(css(".envelope .stamp, .absence")) == 0
  expect tab.texts(css(".note")) == ["Joined here: Grant Ellery"]
  expect tab.texts(css(".links .bates, .links .stamp")) == ["NCS-101", "Reconstructed", "NCS-106"]
  expect tab.texts(css(".appearances p:first-of-type button")) == ["NCS-102", "NCS-103"]
  tab.click(css(".links b", text: "Tomas Reyes, Aug 14"))
  tab.click(css(".links small", text: "Same file: coldline-estimate.pdf"))
  tab.reload()
  expect tab.texts(css(".board h2, .envelope .bates")) == ["Estimate for a new unit", "NCS-112"]
  tab.back()
  expect tab.texts(css(".board h2, .envelope .bates")) == ["Room 4 compressor", "NCS-106"]
}

test "an altered message shows which words were changed, and where" {
  tab = open_tab("/?case=invented&message=NCS-109.0")
  tab.click(css(".links small", text: "Forwards, with its words changed"))
  expect tab.texts(css(".redline .sources button")) == ["NCS-109", "NCS-110", "NCS-111"]
  expect tab.texts(css(".redline del")) == ["badly", "not", "before", "load"]
  expect tab.texts(css(".redline ins")) == ["no", "lightly", "after", "empty"]
  expect tab.is_visible("Same name, different contents: room-4-inspection.pdf")
  expect tab.texts(css(".message-card:has(.shared) .bates")) == ["NCS-109"]
}

test "an address that names no message falls back to the first missing one" {
  tab = open_tab("/?case=invented&view=nonsense&message=NCS-101.7")
  expect tab.texts(css(".when")) == ["Aug 11, 2025 at 6:05 PM"]
}

test "each link says how it relates to the central message" {
  tab = open_tab("/?case=invented&message=NCS-115.0")
  expect tab.texts(css(".links small, .links .bates"))
    == ["Forwarded by", "NCS-116", "Answered by", "NCS-118"]
}

test "an email and a reconstructed message that may be it link to each other" {
  set_time_limit(120s)
  quotation = each(
    refusal(clock: "9:08 AM", text: "Approved."),
    refusal(clock: "6:07 AM", text: "Approved."),
    "On March 3, 2025 at 9:08 AM, {ann_lee} wrote:\n> Approved.\n",
  )
  tab = open_pile([refusal(), from_bo() + quotation, from_cy(clock: "9:30 AM") + refusal()])
  links = css(".links small, .links .bates, .links .stamp")
  expect tab.texts(css(".findings")) == ["3 emails hold 4 messages: 1 missing, 0 altered."]
  expect tab.texts(links) == ["May be an altered quotation of", "DOC-001", "Answered by", "DOC-002"]
  tab.click(css(".links small", text: "May be an altered quotation of"))
  expect tab.texts(css(".envelope .bates, .reader .body")) == ["DOC-001", "Not approved."]
  expect tab.texts(links)
    == ["May have been altered, and quoted as", "Reconstructed", "Answered by", "DOC-003"]
  tab.click(css(".links small", text: "May have been altered, and quoted as"))
  expect tab.texts(css(".envelope .stamp, .reader .body")) == ["Reconstructed", "Approved."]
  tab.click("Reading list 3")
  expect tab.texts(css("#entry-0 .bates, #entry-0 small"))
    == ["DOC-001", "It may have been altered in a quotation in DOC-002"]
  tab.click("Missing originals 1")
  expect tab.has_text(css(".draft"), "1. The email from Ann Lee")
}

test "each header shows its own spellings, and the map has nobody joining or leaving" {
  path = "</O=ACME/OU=EXCHANGE/CN=RECIPIENTS/CN=ALEE>"
  tab = open_pile([
    refusal(sender: "Lee, Ann (Quality) {path}"),
    from_bo(to: "Lee, Ann M.; Cy Fox [cfox@acme.example]", subject: "RE: [EXT] Bolts") + refusal(),
  ])
  expect tab.texts(css(".arrival")) == ["reply"]
  expect tab.texts(css(".who b")) == ["Lee, Ann (Quality)"]
  expect tab.attribute(css(".who b"), "title") == "Lee, Ann (Quality) {path}"
  tab.click(css(".links small", text: "Answered by"))
  expect tab.texts(css(".recipients, .reader h2")) == ["To: Lee, Ann M., Cy Fox", "RE: [EXT] Bolts"]
}

test "a reconstructed message that may be an email doesn't say that it was never handed over" {
  reply = from_bo() + refusal(clock: "9:08 AM", text: "Approved.")
  (pile, absence, survival) = each(
    ([refusal(), reply].list(), "may not have been handed over", "May not have been handed over"),
    ([reply].list(), "was never handed over", "Never handed over"),
  )
  tab = open_pile(pile.map(it => "Bates: {if it == reply { "B" } else { "A" }}\n{it}"))
  expect tab.texts(css(".reader .stamp, .absence"))
    == ["Reconstructed", "The original {absence}. This text is rebuilt from what's quoted in B"]
  tab.click(css(".absence button"))
  expect tab.texts(css(".survives")) == ["{survival}. It survives in B"]
  tab.click("Close")
  tab.click("Missing originals 1")
  expect tab.has_text(css(".draft"), "Reconstructed from B.")
}

fn initials_of(sender: Str) -> List<Text> {
  tab = open_pile([refusal(sender: sender)])
  tab.texts(css(".reader .avatar"))
}

test "a note in round brackets is no part of a sender's initials" {
  expect initials_of("Lee, Ann (Quality)") == ["LA"]
}

test "wherever the note stands, and whatever it holds" {
  set_time_limit(120s)
  note = each("(QA)", "(Plant 2 (East) QA)")
  expect initials_of(each("{note} Ann Lee", "Ann {note} Lee", "Ann Lee{note} {note}")) == ["AL"]
}

test "a missing message shows a second author whom only its later quotation names" {
  both = from_ann(sender: "{ann_lee}, {diane_ray}")
  tab = open_pile([from_bo() + gmail_quotation(), from_cy() + both])
  expect tab.texts(css(".findings, .reader .senders"))
    == ["2 emails hold 3 messages: 1 missing, 0 altered.", "From: {ann_lee}; {diane_ray}"]
}

test "a missing message whose quotations disagree says that only the original can settle it" {
  tab = open_pile([from_bo() + from_ann(), from_cy() + from_ann(text: "Ship the bolts.")])
  expect tab.texts(css(".findings, .reader .stamp, .reader .body"))
    == ["2 emails hold 3 messages: 1 missing, 1 altered.", "Reconstructed", "Hold the bolts."]
  expect tab.texts(css(".redline button, .redline del, .redline ins"))
    == ["DOC-002", "Hold", "Ship"]
  expect tab.has_text(css(".redline"), "Only the original can show which is right.")
  tab.click("Missing originals 1")
  expect tab.texts(css(".original mark")) == ["The quotations disagree"]
}

test "someone may have joined, if the message before names no recipients" {
  tab = open_pile([answer(bo_kim, "11:00 AM", "", to: "{ann_lee}; {cy_fox}") + gmail_quotation()])
  expect tab.texts(css(".joined")) == ["+ Cy Fox?"]
  tab.click(css(".message-card b", text: "Bo Kim"))
  expect tab.is_visible("It has no text of its own.")
  expect tab.texts(css(".reader .note"))
    == ["First seen here: Cy Fox. The message before names no recipients."]
}

test "two files that are known only by one name are both read, and are linked" {
  files = "Attachments: test.pdf\nSubject:"
  tab = open_pile([from_ann().replace("Subject:", files), lunch().replace("Subject:", files)])
  expect tab.is_visible("Reading list 2")
  tab.click(css(".index b", text: "Bolts"))
  expect tab.texts(css(".links small, .links .bates"))
    == ["Same name, contents not compared: test.pdf", "DOC-002"]
}
