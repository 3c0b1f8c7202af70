// Ann sends two emails that are alike, since both end with her firm's notice.
import ../case/case { Case }
import ../helpers/boilerplate_samples { notice }
import ../helpers/emails { answer, from_ann, from_bo, from_cy, from_diane }
import ../helpers/piles { case_of, findings_in, items }

const first_email = from_ann(text: "Hold the bolts.{notice}")

fn release(clock: Str = "10:07 AM", text: Str = "Release them today.{notice}") -> Text {
  from_ann(clock: clock, subject: "RE: Bolts", text: text)
}

// Cy answers her before the follow-up, and Diane after it but before Bo.
const cys = from_cy(clock: "9:30 AM")
const dianes = from_diane(clock: "10:30 AM")

// An email in which each of these quotes the next.
fn chain(emails: List<Text>, uses_marks: Bool = false) -> Text {
  var quoting = ""
  for quoted in reverse emails[1..] {
    whole = quoted + quoting
    quoting = if uses_marks { marked(whole) } else { "-----Original Message-----\n{whole}" }
  }

  (emails[0] + quoting).trim()
}

// As Gmail quotes an email, with a mark on each line, and no recipients or subject.
fn marked(email: Str) -> Text {
  (header, some(body)) = email.trim().cut_text("\n\n") else panic("it has text")
  (sender, sent) =
    (header.lines()[0].trim_prefix("From: "), header.lines()[1].trim_prefix("Sent: "))
  "On {sent}, {sender} wrote:\n" + body.lines().map(line => "> {line}").join("\n")
}

fn release_from(sources: Str, clock: Str = "10:07 AM") -> Text {
  "The email from Ann Lee to Bo Kim, Mar 3, 2025 at {clock}, “RE: Bolts”. "
    + "Reconstructed from {sources}."
}

fn hold_from(sources: Str) -> Text {
  "The email from Ann Lee to Bo Kim, Mar 3, 2025 at 9:07 AM, “Bolts”. Reconstructed from {sources}."
}

test "a withheld follow-up doesn't pass for the email under it" {
  case = case_of([first_email, chain([from_bo(), release(), first_email])])
  expect findings_in(case) == "3 messages: 1 missing, 0 altered. Read B"
  expect items(case) == [release_from("B")]
}

test "nor does it in Gmail's style" {
  case = case_of([first_email, chain([from_bo(), release(), first_email], uses_marks: true)])
  expect findings_in(case) == "3 messages: 1 missing, 0 altered. Read B"
  expect items(case) == ["The email from Ann Lee, Mar 3, 2025 at 10:07 AM. Reconstructed from B."]
}

test "nor with another message between them" {
  case = case_of([first_email, chain([from_bo(), release(), cys, first_email])])
  expect findings_in(case) == "4 messages: 2 missing, 0 altered. Read B"
  expect items(case) == [
    "The email from Cy Fox to Ann Lee, Mar 3, 2025 at 9:30 AM, “RE: Bolts”. Reconstructed from B.",
    release_from("B"),
  ]
}

test "nor for a reconstructed message under it" {
  case = case_of([chain([cys, first_email]), chain([from_bo(), release(), first_email])])
  expect findings_in(case) == "4 messages: 2 missing, 0 altered. Read A B"
  expect items(case) == [hold_from("A, B"), release_from("B")]
}

test "if both quotations are a time zone off, the words decide" {
  reply = chain([from_bo(), release(clock: "7:07 AM"), first_email.replace("9:07", "6:07")])
  case = case_of([first_email, reply])
  expect findings_in(case) == "3 messages: 1 missing, 0 altered. Read B"
  expect items(case) == [release_from("B", clock: "7:07 AM")]
}

test "so they do if both were sent in one minute, with no notice" {
  first = from_ann()
  second = release(clock: "9:07 AM", text: "Release them today.")
  case = case_of([chain([first]), chain([from_bo(), second, first])])
  expect findings_in(case) == "3 messages: 1 missing, 0 altered. Read B"
  expect items(case) == [release_from("B", clock: "9:07 AM")]
  expect case.missing().map(it => case.messages[it].text) == ["Release them today."]
}

test "an email that's misquoted under the follow-up is still altered" {
  reply = chain([from_bo(), release(), from_ann(text: "Do not hold the bolts.{notice}")])
  case = case_of([first_email, reply])
  expect findings_in(case) == "3 messages: 1 missing, 1 altered. Read A B"
  expect case.altered() == [case.emails[0].message()]
  expect items(case) == [release_from("B")]
}

test "if nothing shows that there were two, the follow-up passes for an alteration" {
  case = case_of([first_email, chain([from_bo(), release()])])
  expect findings_in(case) == "2 messages: 0 missing, 1 altered. Read A B"
  expect items(case) == [
    "Any separate message that Ann Lee sent on Mar 3, 2025 at 10:07 AM. "
      + "B quotes one with that time, which resembles A.",
  ]
}

test "a quotation of a withheld email doesn't pass for the follow-up that quotes it too" {
  case = case_of([chain([cys, first_email]), chain([release(), first_email])])
  expect findings_in(case) == "3 messages: 1 missing, 0 altered. Read A B"
  expect items(case) == [hold_from("A, B")]
}

test "a follow-up that's quoted alone is a source of the one that a later email shows is missing" {
  alone = chain([dianes, release()], uses_marks: each(false, true))
  case = case_of([first_email, alone, chain([from_bo(), release(), first_email])])
  expect findings_in(case) == "4 messages: 1 missing, 0 altered. Read B C"
  expect items(case) == [release_from("B, C")]
}

test "it isn't a source of a missing message that it quotes" {
  case = case_of([first_email, chain([from_bo(), release(), release()])])
  expect findings_in(case) == "3 messages: 1 missing, 1 altered. Read A B"
  expect case.emails[1].passages.map(it => it.message) == [1, 0, 2]
}

test "nor of one that it only resembles" {
  altered = chain([dianes, release(text: "Ship the bolts.{notice}")])
  case = case_of([first_email, altered, chain([from_bo(), release(), first_email])])
  expect findings_in(case) == "4 messages: 1 missing, 1 altered. Read A B C"
}

test "a quotation that lost an email to the follow-up gets it once that is known to be missing" {
  // Diane's email comes before Bo's or after it.
  top = from_diane(clock: each("10:30 AM", "11:30 AM"))
  trimmed = chain([top, release()]) + "\n> Hold the bolts."
  case = case_of([first_email, trimmed, chain([from_bo(), release(), first_email])])
  expect findings_in(case) == "4 messages: 1 missing, 1 altered. Read A B C"
  expect case.altered() == [case.emails[0].message()]
}

test "a quotation that repeats a missing message's other wording doesn't alter an email" {
  third = release(clock: "10:37 AM", text: "Wait for my call.{notice}")
  last = answer("Ed Poe", "11:50 AM", "Waiting.")
  case = case_of([
    first_email,
    chain([dianes, third]),
    chain([from_bo(), release(), first_email]),
    chain([last, third, first_email]),
  ])
  expect not case.messages[case.emails[0].message()].is_altered()
}

test "two follow-ups that quote one withheld email don't pass for alterations of each other" {
  third = release(clock: "10:37 AM", text: "Wait for my call.{notice}")
  case = case_of([chain([release(), first_email]), chain([third, first_email])])
  expect findings_in(case) == "3 messages: 1 missing, 0 altered. Read A B"
  expect items(case) == [hold_from("A, B")]
}

// Any one of Ann's emails could pass for any other.
table Update | clock: Str | words: Str {
  first      | "9:07 AM"  | "Hold the bolts."
  hasty      | "9:07 AM"  | "And the nuts too."
  second     | "10:07 AM" | "Release them today."
  third      | "11:37 AM" | "Wait for my call."
}

fn Update.written(self) -> Text { release(clock: @clock, text: "{@words}{notice}") }

// An email quotes these updates faithfully, the latest on top.
data Quoted { updates: [Bool; 4], uses_marks: Bool }

fn Quoted.under(self, top: Text, before: Int = Update.all.size) -> Text {
  quoted = Update.all.reversed().filter(it => @updates[Int(it)] and Int(it) < before)
  chain([top] + quoted.map(it => it.written()), uses_marks: @uses_marks)
}

fn drawn_case(held: [Quoted?; 4], replies: [Quoted]) -> Case {
  var texts = Update.all.filter_map(it => held[Int(it)]?.under(it.written(), before: Int(it)))
  for i, quoted in replies.first_items(6) {
    texts.push(quoted.under(answer("Reader {i}", "{2 * i + 8}:15", "Reply {i}.")))
  }

  case_of(texts)
}

test "a faithful quotation is a source of the message that has its words, in any order" (
  held: [Quoted?; 4],
  replies: List<Quoted>,
) {
  case = drawn_case(held, replies)
  for email in case.emails {
    for quote in email.passages[1..] {
      showing =
        case.messages.values().filter(it => it.basis.passage(case.emails).wording == quote.wording)
      if showing.first_where(it => not it.is_reconstructed()) is some(original) {
        expect quote.message == original.number
      } else if not showing.any(it => it.number == quote.message) {
        // All of an email's passages quote each other, so just one of them can be each message.
        expect showing.all(message => email.passages.any(it => it.message == message.number))
      }
    }
  }
}

test "no email is marked Altered for words that some email has above or under its own" (
  held: [Quoted?; 4],
  replies: List<Quoted>,
) {
  case = drawn_case(held, replies)
  chains = case.emails.map(email => email.passages.map(it => it.wording))

  // A quotation above or under a missing message with its words can still count as altered.
  missing = case.missing().flat_map(
    it => case.messages[it].sources.places.map(place => place.passage(case.emails).wording)
  )
  for email in case.emails {
    own = email.passages[0].wording
    variants = case.messages[email.message()].variants.filter(it => not missing.has(it.wording))
    expect not variants.any(variant => chains.any(it => it.has(own) and it.has(variant.wording)))
  }
}
