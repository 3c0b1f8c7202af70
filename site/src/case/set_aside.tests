// How passages are compared when switches are on.
import ../mail/asides { Switch }
import ./cluttered { asked, asked_again, bolts, case_with, reply }
import ./piles { findings_in, items }

const altered = "2 messages: 0 missing, 1 altered. Read A B"
const faithful = "2 messages: 0 missing, 0 altered. Read B"

// Ann's email has the first text, and Bo quotes it with the second.
fn quoted_as(original: Str, quotation: Str, on: List<Switch>) -> Text {
  findings_in(case_with([bolts(text: original), reply(quotation: bolts(text: quotation))], on))
}

test "a quotation with a link, a picture and a curly quote is faithful only with all three on" {
  var on = List<Switch>()
  if each(false, true) { on.push(:links) }
  if each(false, true) { on.push(:pictures) }
  if each(false, true) { on.push(:curly_quotes) }
  expect quoted_as(asked, asked_again, on) == if on.size == 3 { faithful } else { altered }
}

test "a link to another address alters it" {
  quotation = asked_again.replace("mailto:cy@bolt", "mailto:eve@else")
  expect quoted_as(asked, quotation, [:links, :pictures, :curly_quotes]) == altered
}

test "a stamp's switch sets aside its own prefix, and only whole lines" {
  original = "Hold this lot:\nLOT004471\nACME000101"
  quotation = "Hold this lot:\nCONFIDENTIAL ACME000102\nLOT004471"
  on: List<Switch> = [:stamps("ACME")]
  expect quoted_as(original, quotation, []) == altered
  expect quoted_as(original, quotation, on) == faithful
  expect quoted_as(original, quotation.replace("4471", "4417"), on) == altered
  expect quoted_as("See ACME000101.", "See ACME000102.", on) == altered
}

test "a subject is never touched" {
  copies = ["Don't", "Don’t"].map(it => bolts().replace("Bolts", it))
  expect findings_in(case_with(copies, [:curly_quotes]))
    == "2 messages: 0 missing, 0 altered. Read A B"
}

test "a message that's short without its boilerplate may have been sent twice" {
  first = bolts(text: "Approved.{"\nACME000101".repeat(12)}")
  texts: List<Text> = [first, reply(quotation: first.replace("9:07", "10:07"))]
  expect items(case_with(texts, [])).is_empty()
  expect items(case_with(texts, [:stamps("ACME")])) == [
    "Any separate message that Ann Lee sent on Mar 3, 2025 at 10:07 AM. B quotes one with that time, which resembles A.",
  ]
}
