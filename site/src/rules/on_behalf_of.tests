// An email that someone sent on another's behalf is the other's message.
import ../mail/header { Header }
import ../mail/people { parse_person }
import ../helpers/emails {
  ann_lee, as_sent, cy_fox, from_ann, from_bo, from_cy, gmail_quotation, pat_cole,
}
import ../helpers/piles { cells, findings_in, items, taken_in }
import ../helpers/spellings { Scrap, Someone, Spelling, jumble }

fn through_pat(text: Str = "Hold the bolts.") -> Text {
  pat = each(pat_cole, "Pat Cole [mailto:pcole@acme.example]")
  from_bo() + from_ann(sender: "{pat} On Behalf Of Ann Lee", text: text)
}

test "a quotation from Pat on behalf of Ann is of Ann's email" {
  case = taken_in([from_ann(), through_pat()])
  expect findings_in(case) == "2 messages: 0 missing, 0 altered. Read B"
  expect items(case).is_empty()
}

test "so its changed words are marked" {
  case = taken_in([from_ann(), through_pat(text: "Ship the bolts."), from_cy() + gmail_quotation()])
  expect findings_in(case) == "3 messages: 0 missing, 1 altered. Read A B C"
}

test "and it's requested as Ann's" {
  case = taken_in([through_pat(), from_cy() + gmail_quotation()])
  expect cells(case, ["From", "Source"])[0]
    == "{pat_cole} on behalf of Ann Lee|Reconstructed from A; B"
  expect items(case) == [
    "The email from Ann Lee to Bo Kim, Mar 3, 2025 at 9:07 AM, “Bolts”. Reconstructed from A, B.",
  ]
}

test "an email's own header keeps both people" {
  both = "{pat_cole} on behalf of {ann_lee}"
  case = taken_in([from_ann(sender: both), from_cy() + gmail_quotation()])
  expect findings_in(case) == "2 messages: 0 missing, 0 altered. Read B"
  expect cells(case, ["From"])[0] == both
}

test "a From line with two authors loses neither" {
  email = each(
    from_ann(sender: "{ann_lee}, {cy_fox}"),
    as_sent(from_ann(sender: "{ann_lee}\nFrom: {cy_fox}")),
  )
  expect cells(taken_in([email]), ["From"]) == ["{ann_lee}; {cy_fox}"]
}

table Phrase | text: Str {
  lower      | " on behalf of "
  outlook    | " On Behalf Of "
  capitals   | "  ON BEHALF  OF "
  bold       | " *On Behalf Of *"
  printed    | "; on behalf of; "
  folded     | "\n  on behalf\n\tof "
}

type Form = pasted | sent | quoted | attributed

// The header that's read where this is written as the sender.
fn header_with(sender: Str, form: Form) -> Header {
  email = match form {
    :pasted => from_ann(sender: sender)
    :sent => as_sent(from_ann(sender: sender))
    :quoted => from_bo() + from_ann(sender: sender)
    :attributed => from_cy() + gmail_quotation(sender: sender.replace("\n", " "))
  }

  taken_in([email]).emails[0].passages[if form is :pasted | :sent { 0 } else { 1 }].header
}

test "it's Ann's message however the two are spelled, and Pat's address is never hers" (
  pats: Spelling,
  phrase: Phrase,
  anns: Spelling,
  form: Form,
) {
  pat = Someone {
    given: "Pat",
    initial: "J.",
    surname: "Cole",
    note: "Admin",
    address: "pcole@a.example",
  }

  ann = Someone {
    given: "Ann",
    initial: "M.",
    surname: "Lee",
    note: "QA",
    address: "alee@a.example",
  }

  agent = pat.spelled(Spelling {
    ..pats,
    locator: if form == :attributed { :angled } else { pats.locator },
  })

  header = header_with(agent + phrase.text + ann.spelled(anns), form)
  expect header.sender == parse_person(ann.spelled(anns))
  expect header.people().has(parse_person(agent))
}

test "nor is it hers when it comes after both names" {
  sender = each(
    "\"Pat Cole on behalf of Ann Lee\" <pcole@acme.example>",
    "Pat Cole (on behalf of Ann Lee) <pcole@acme.example>",
    "Pat Cole on behalf of Ann Lee <pcole@acme.example>",
    "{pat_cole} on behalf of Ann Lee <pcole@acme.example>",
  )
  expect cells(taken_in([from_ann(sender: sender)]), ["From"])
    == ["{pat_cole} on behalf of Ann Lee"]
}

test "no address is lost from a From line, however badly it's written" (
  scraps: List<(Scrap, u8)>,
  phrase_at: u8,
) {
  (jumbled, addresses) = jumble(scraps)
  line = "Di {jumbled}.".replace_first(
    "p{phrase_at % 4}@a.example ",
    "p{phrase_at % 4}@a.example on behalf of ",
  )
  shown =
    cells(taken_in([each(from_ann(sender: line), as_sent(from_ann(sender: line)))]), ["From"])[0]
  expect addresses.filter(address => not shown.contains(address)).is_empty()
}

test "a message's row has Pat if only its second copy does" {
  both = "{pat_cole} on behalf of {ann_lee}"
  expect cells(taken_in([from_ann(), from_ann(sender: both)]), ["From", "Source"])
    == ["{both}|A; B"]
}

expect cells(taken_in([from_ann(sender: "Jon Behalf Oftedal")]), ["From"]) == ["Jon Behalf Oftedal"]

test "an address in a sender's name isn't taken for the sender's" {
  name = each("alee@acme.example via List", "Ann [alee@acme.example]", "\"{ann_lee}\"")
  expect header_with("{name} <pay@evil.example>", :pasted).sender.address == "pay@evil.example"
}
