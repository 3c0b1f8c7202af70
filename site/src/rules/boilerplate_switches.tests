// How passages are compared when switches are on.
import ../mail/asides { Switch }
import ../case/reading_sheet { spreadsheet }
import ../case/verdicts { reading_list, verdicts_of }
import ../helpers/boilerplate_samples {
  asked, asked_again, banner, notice, notice_switch, with_follow_up,
}
import ../helpers/emails { from_ann, from_bo, lunch, note }
import ../helpers/piles { case_of, findings_in, items }

const altered = "2 messages: 0 missing, 1 altered. Read A B"
const faithful = "2 messages: 0 missing, 0 altered. Read B"

// Ann's email has the first text, and Bo quotes it with the second.
fn quoted_as(original: Str, quotation: Str, on: List<Switch>) -> Text {
  findings_in(case_of([from_ann(text: original), from_bo() + from_ann(text: quotation)], on: on))
}

test "a quotation with a link, a picture and a curly quote is faithful only with all three on" {
  var on = List<Switch>()
  if each(false, true) { on.push(:links) }
  if each(false, true) { on.push(:pictures) }
  if each(false, true) { on.push(:curly_quotes) }
  expect quoted_as(asked, asked_again, on) == if on.size == 3 { faithful } else { altered }
}

test "a link to another address alters it" {
  quotation = asked_again.replace("mailto:cy@bolt", "mailto:eve@else")
  expect quoted_as(asked, quotation, [:links, :pictures, :curly_quotes]) == altered
}

test "a stamp's switch sets aside its own prefix, and only whole lines" {
  original = "Hold this lot:\nLOT004471\nACME000101"
  quotation = "Hold this lot:\nCONFIDENTIAL ACME000102\nLOT004471"
  on: List<Switch> = [:stamps("ACME")]
  expect quoted_as(original, quotation, []) == altered
  expect quoted_as(original, quotation, on) == faithful
  expect quoted_as(original, quotation.replace("4471", "4417"), on) == altered
  expect quoted_as("See ACME000101.", "See ACME000102.", on) == altered
}

test "a subject is never touched" {
  copies = ["Don't", "Don’t"].map(it => from_ann().replace("Bolts", it))
  expect findings_in(case_of(copies, on: [:curly_quotes]))
    == "2 messages: 0 missing, 0 altered. Read A B"
}

test "a message that's short without its boilerplate may have been sent twice" {
  first = from_ann(text: "Approved.{"\nACME000101".repeat(12)}")
  texts: List<Text> = [first, from_bo() + first.replace("9:07", "10:07")]
  expect items(case_of(texts)).is_empty()
  expect items(case_of(texts, on: [:stamps("ACME")])) == [
    "Any separate message that Ann Lee sent on Mar 3, 2025 at 10:07 AM. B quotes one with that time, which resembles A.",
  ]
}

test "a phrase that's set aside stays in one listed email, which says so if that's all it's for" {
  var texts: List<Text> = [from_ann(text: "Hold the bolts.{notice}"), from_bo() + from_ann()]
  expect findings_in(case_of(texts)) == altered
  case = case_of(texts, on: [notice_switch])
  expect findings_in(case) == "2 messages: 0 missing, 0 altered. Read A B"
  expect verdicts_of(case)[0].why(case)
    == "Listed just for a set-aside phrase that no other listed email has: “This message and any attachments are…”"

  texts.push(
    lunch(
      sent: "March 4, 2025 9:00 AM",
      footer: notice.replace(" and may ", "\nand may\nACME000200\n"),
    )
  )
  expect findings_in(case_of(texts, on: [notice_switch]))
    == "3 messages: 0 missing, 0 altered. Read A B C"
  fuller = case_of(texts, on: [notice_switch, :stamps("ACME")])
  expect findings_in(fuller) == "3 messages: 0 missing, 0 altered. Read B C"
  expect verdicts_of(fuller)[2].why(fuller) == "Its text is nowhere else on the list"
}

test "a phrase that's changed, or is only part of a line, isn't set aside" {
  original = "Hold the bolts.{notice}"
  expect quoted_as(original, original.replace("do not read", "do read"), [notice_switch]) == altered
  expect quoted_as("Do not ship.", "Do ship.", [:phrase("not")]) == altered
}

test "a withheld email comes to light once its notice is set aside, even if it says nothing else" {
  texts = with_follow_up(text: each("Release them today.", "") + notice)
  expect findings_in(case_of(texts)) == "4 messages: 0 missing, 1 altered. Read A B C D"
  case = case_of(texts, on: [notice_switch])
  expect findings_in(case) == "5 messages: 1 missing, 0 altered. Read A B C D"
  expect items(case)[0]
    == "The email from Ann Lee to Bo Kim, Mar 3, 2025 at 10:07 AM, “RE: Bolts”. Reconstructed from B."
}

test "copies that differ only in a banner are one message, and the one with the banner is read" {
  texts: List<Text> = [from_ann(), from_ann(text: "{banner}\nHold the bolts.")]
  expect findings_in(case_of(texts)) == "2 messages: 0 missing, 0 altered. Read A B"
  expect findings_in(case_of(texts, on: [:phrase(banner)]))
    == "1 messages: 0 missing, 0 altered. Read B"
}

// Each is added under a passage, and differs from one passage to the next where it can.
table Extra | text: Str {
  link      | "Ask cy@bolt.example<mailto:cy@bolt.example>"
  picture   | "[cid:imageNUMBER]"
  curly     | "Don’t wait."
  stamp     | "CONFIDENTIAL ACME0000NUMBER"
  caution   | banner
  footer    | notice
}

table switch_for(extra: Extra) -> Switch {
  :link    => :links
  :picture => :pictures
  :curly   => :curly_quotes
  :stamp   => :stamps("ACME")
  :caution => :phrase(banner)
  :footer  => notice_switch
}

table without(extra: Extra) -> Str {
  :link  => "Ask cy@bolt.example"
  :curly => "Don't wait."
  else   => ""
}

// One appearance of Ann's message: a copy of her email, or a quotation in someone's reply.
data Appearance { is_copy: Bool, drops_not: Bool, extras: List<Extra> }

fn email_of(appearance: Appearance, i: Int, cleared: [Extra]) -> Text {
  lines = appearance.extras.first_items(3).map(extra => {
    (if cleared.has(extra) { without(extra) } else { extra.text }).replace("NUMBER", "{i}")
  })

  ann = from_ann(
    text: "Do {if appearance.drops_not { "" } else { "not " }}ship.\n{lines.join("\n")}"
  )
  if appearance.is_copy { ann } else { note("Person {i}", "11:{10 + i} AM", "Noted.") + ann }
}

test "a pile reads as if what's set aside had never been written, and each phrase is still listed" (
  drawn: List<Appearance>,
  cleared: List<Extra>,
) {
  appearances = drawn.first_items(6)
  texts = List.filled_by(appearances.size, i => email_of(appearances[i], i, []))
  case = case_of(texts, on: cleared.map(switch_for))
  clean = case_of(List.filled_by(texts.size, i => email_of(appearances[i], i, cleared)))
  expect case.emails.map(email => email.passages.map(it => (it.message, it.wording)))
    == clean.emails.map(email => email.passages.map(it => (it.message, it.wording)))
  expect (case.missing(), case.altered()) == (clean.missing(), clean.altered())

  listed = reading_list(case).flat_map(e => case.emails[e].passages.map(it => it.text)).join("\n")
  for words in [banner, notice.trim(), "Do ship.", "Do not ship."] {
    expect listed.contains(words) == texts.any(text => text.contains(words))
  }

  expect spreadsheet(case_of(texts, on: cleared.reversed().map(switch_for)), has_switches: true)
    == spreadsheet(case, has_switches: true)
}
