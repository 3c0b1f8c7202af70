// Ann sends two emails that are alike, since both end with her firm's notice.
import ../sample/compose { Mail }
import ./case { Case }
import ../helpers/piles { ann_lee, findings_in, items, notice, pile }

fn mail(sender: Str, clock: Str, text: Str, subject: Str = "RE: Bolts") -> Mail {
  to = if sender == ann_lee { "Bo Kim" } else { ann_lee }
  Mail { sender, to, sent: "March 3, 2025 {clock}", subject, text }
}

fn hold(clock: Str = "9:07 AM", text: Str = "Hold the bolts.{notice}") -> Mail {
  mail(ann_lee, clock, text, subject: "Bolts")
}

fn release(clock: Str = "10:07 AM", text: Str = "Release them today.{notice}") -> Mail {
  mail(ann_lee, clock, text)
}

fn bo() -> Mail { mail("Bo Kim", "11:00 AM", "Shipping now.") }

fn cy() -> Mail { mail("Cy Fox", "9:30 AM", "Why?") }

fn di() -> Mail { mail("Di Ray", "10:30 AM", "Good.") }

// An email in which each of these quotes the next.
fn chain(mails: List<Mail>, uses_marks: Bool = false) -> Text {
  var quoting = ""
  for quoted in reverse mails[1..] {
    whole = Mail { ..quoted, quoting }
    quoting = if uses_marks { whole.marked() } else { whole.quoted() }
  }

  Mail { ..mails[0], quoting }.document("").text
}

fn release_from(sources: Str, clock: Str = "10:07 AM") -> Text {
  "The email from Ann Lee to Bo Kim, Mar 3, 2025 at {clock}, “RE: Bolts”. "
    + "Reconstructed from {sources}."
}

fn hold_from(sources: Str) -> Text {
  "The email from Ann Lee to Bo Kim, Mar 3, 2025 at 9:07 AM, “Bolts”. Reconstructed from {sources}."
}

test "a withheld follow-up doesn't pass for the email under it" {
  case = Case(pile([chain([hold()]), chain([bo(), release(), hold()])]))
  expect findings_in(case) == "3 messages: 1 missing, 0 altered. Read E1"
  expect items(case) == [release_from("E1")]
}

test "nor does it in Gmail's style" {
  case = Case(pile([chain([hold()]), chain([bo(), release(), hold()], uses_marks: true)]))
  expect findings_in(case) == "3 messages: 1 missing, 0 altered. Read E1"
  expect items(case) == ["The email from Ann Lee, Mar 3, 2025 at 10:07 AM. Reconstructed from E1."]
}

test "nor with another message between them" {
  case = Case(pile([chain([hold()]), chain([bo(), release(), cy(), hold()])]))
  expect findings_in(case) == "4 messages: 2 missing, 0 altered. Read E1"
  expect items(case) == [
    "The email from Cy Fox to Ann Lee, Mar 3, 2025 at 9:30 AM, “RE: Bolts”. Reconstructed from E1.",
    release_from("E1"),
  ]
}

test "nor for a reconstructed message under it" {
  case = Case(pile([chain([cy(), hold()]), chain([bo(), release(), hold()])]))
  expect findings_in(case) == "4 messages: 2 missing, 0 altered. Read E0 E1"
  expect items(case) == [hold_from("E0, E1"), release_from("E1")]
}

test "if both quotations are a time zone off, the words decide" {
  reply = chain([bo(), release(clock: "7:07 AM"), hold(clock: "6:07 AM")])
  case = Case(pile([chain([hold()]), reply]))
  expect findings_in(case) == "3 messages: 1 missing, 0 altered. Read E1"
  expect items(case) == [release_from("E1", clock: "7:07 AM")]
}

test "so they do if both were sent in one minute, with no notice" {
  first = hold(text: "Hold the bolts.")
  second = release(clock: "9:07 AM", text: "Release them today.")
  case = Case(pile([chain([first]), chain([bo(), second, first])]))
  expect findings_in(case) == "3 messages: 1 missing, 0 altered. Read E1"
  expect items(case) == [release_from("E1", clock: "9:07 AM")]
  expect case.missing().map(it => case.messages[it].text) == ["Release them today."]
}

test "an email that's misquoted under the follow-up is still altered" {
  reply = chain([bo(), release(), hold(text: "Do not hold the bolts.{notice}")])
  case = Case(pile([chain([hold()]), reply]))
  expect findings_in(case) == "3 messages: 1 missing, 1 altered. Read E0 E1"
  expect case.altered() == [case.emails[0].message()]
  expect items(case) == [release_from("E1")]
}

test "if nothing shows that there were two, the follow-up passes for an alteration" {
  case = Case(pile([chain([hold()]), chain([bo(), release()])]))
  expect findings_in(case) == "2 messages: 0 missing, 1 altered. Read E0 E1"
  expect items(case) == [
    "Any separate message that Ann Lee sent on Mar 3, 2025 at 10:07 AM. "
      + "E1 quotes one with that time, which resembles E0.",
  ]
}

test "a quotation of a withheld email doesn't pass for the follow-up that quotes it too" {
  case = Case(pile([chain([cy(), hold()]), chain([release(), hold()])]))
  expect findings_in(case) == "3 messages: 1 missing, 0 altered. Read E0 E1"
  expect items(case) == [hold_from("E0, E1")]
}

test "a follow-up that's quoted alone is a source of the one that a later email shows is missing" {
  alone = chain([di(), release()], uses_marks: each(false, true))
  case = Case(pile([chain([hold()]), alone, chain([bo(), release(), hold()])]))
  expect findings_in(case) == "4 messages: 1 missing, 0 altered. Read E1 E2"
  expect items(case) == [release_from("E1, E2")]
}

test "it isn't a source of a missing message that it quotes" {
  case = Case(pile([chain([hold()]), chain([bo(), release(), release()])]))
  expect findings_in(case) == "3 messages: 1 missing, 1 altered. Read E0 E1"
  expect case.emails[1].passages.map(it => it.message) == [1, 0, 2]
}

test "nor of one that it only resembles" {
  altered = chain([di(), release(text: "Ship the bolts.{notice}")])
  case = Case(pile([chain([hold()]), altered, chain([bo(), release(), hold()])]))
  expect findings_in(case) == "4 messages: 1 missing, 1 altered. Read E0 E1 E2"
}

test "a quotation that lost an email to the follow-up gets it once that is known to be missing" {
  // Di's email comes before Bo's or after it.
  top = Mail { ..di(), sent: "March 3, 2025 {each("10:30 AM", "11:30 AM")}" }
  trimmed = chain([top, release()]) + "\n> Hold the bolts."
  case = Case(pile([chain([hold()]), trimmed, chain([bo(), release(), hold()])]))
  expect findings_in(case) == "4 messages: 1 missing, 1 altered. Read E0 E1 E2"
  expect case.altered() == [case.emails[0].message()]
}

test "a quotation that repeats a missing message's other wording doesn't alter an email" {
  third = release(clock: "10:37 AM", text: "Wait for my call.{notice}")
  last = mail("Ed Poe", "11:50 AM", "Waiting.")
  case = Case(pile([
    chain([hold()]),
    chain([di(), third]),
    chain([bo(), release(), hold()]),
    chain([last, third, hold()]),
  ]))
  expect not case.messages[case.emails[0].message()].is_altered()
}

test "two follow-ups that quote one withheld email don't pass for alterations of each other" {
  third = release(clock: "10:37 AM", text: "Wait for my call.{notice}")
  case = Case(pile([chain([release(), hold()]), chain([third, hold()])]))
  expect findings_in(case) == "3 messages: 1 missing, 0 altered. Read E0 E1"
  expect items(case) == [hold_from("E0, E1")]
}

// Any one of Ann's emails could pass for any other.
table Update | clock: Str | words: Str {
  first      | "9:07 AM"  | "Hold the bolts."
  hasty      | "9:07 AM"  | "And the nuts too."
  second     | "10:07 AM" | "Release them today."
  third      | "11:37 AM" | "Wait for my call."
}

fn Update.mail(self) -> Mail { mail(ann_lee, @clock, "{@words}{notice}") }

// An email quotes these updates faithfully, the latest on top.
data Quoted { updates: [Bool; 4], uses_marks: Bool }

fn Quoted.under(self, top: Mail, before: Int = Update.all.size) -> Text {
  quoted = Update.all.reversed().filter(it => @updates[Int(it)] and Int(it) < before)
  chain([top] + quoted.map(it => it.mail()), uses_marks: @uses_marks)
}

fn case_of(held: [Quoted?; 4], replies: [Quoted]) -> Case {
  var texts = Update.all.filter_map(it => held[Int(it)]?.under(it.mail(), before: Int(it)))
  for i, quoted in replies.first_items(6) {
    texts.push(quoted.under(mail("Reader {i}", "{2 * i + 8}:15", "Reply {i}.")))
  }

  Case(pile(texts))
}

test "a faithful quotation is a source of the message that has its words, in any order" (
  held: [Quoted?; 4],
  replies: List<Quoted>,
) {
  case = case_of(held, replies)
  for email in case.emails {
    for quote in email.passages[1..] {
      showing =
        case.messages.values().filter(it => it.basis.passage(case.emails).wording == quote.wording)
      if showing.first_where(it => not it.is_reconstructed()) is some(original) {
        expect quote.message == original.number
      } else if not showing.any(it => it.number == quote.message) {
        // All of an email's passages quote each other, so just one of them can be each message.
        expect showing.all(message => email.passages.any(it => it.message == message.number))
      }
    }
  }
}

test "no email is marked Altered for words that some email has above or under its own" (
  held: [Quoted?; 4],
  replies: List<Quoted>,
) {
  case = case_of(held, replies)
  chains = case.emails.map(email => email.passages.map(it => it.wording))

  // A quotation above or under a missing message with its words can still count as altered.
  missing = case.missing().flat_map(
    it => case.messages[it].sources.places.map(place => place.passage(case.emails).wording)
  )
  for email in case.emails {
    own = email.passages[0].wording
    variants = case.messages[email.message()].variants.filter(it => not missing.has(it.wording))
    expect not variants.any(variant => chains.any(it => it.has(own) and it.has(variant.wording)))
  }
}
