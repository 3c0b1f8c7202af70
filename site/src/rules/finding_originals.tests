// Whether a quotation is connected with its original, judged by what the paralegal is told.
import ../case/audience { Audience, audience_of }
import ../helpers/emails { ann_lee, from_bo, from_cy, note, refusal }
import ../helpers/piles { case_of, findings_in }
import ../helpers/spellings { Someone, Spelling }

// Cy answers before Bo does, so a faithful quotation is matched before a doubtful one.
const cys = from_cy(clock: "9:30 AM")

fn findings(texts: List<Text>) -> Text { findings_in(case_of(texts)) }

// Ann's email is A. Bo's is B and has this quotation, and Cy's is C and quotes her faithfully.
fn findings_with(quotation: Str) -> Text {
  findings([refusal(), from_bo() + quotation, cys + refusal()])
}

test "an email that a quotation may have altered is read" {
  clock = each("9:08 AM", "6:07 AM")
  quotation = each(
    refusal(clock: clock, text: "Approved."),
    "On March 3, 2025 at {clock}, {ann_lee} wrote:\n> Approved.",
  )
  expect findings_with(quotation) == "4 messages: 1 missing, 0 altered. Read A B C"
}

test "other words at another time are only a missing message" {
  expect findings_with(refusal(clock: "9:20 AM", text: "Approved."))
    == "4 messages: 1 missing, 0 altered. Read B C"
}

test "a message that quotes an email is no alteration of it" {
  expect findings([refusal(), from_bo() + refusal(clock: "9:08 AM", text: "Call me.") + refusal()])
    == "3 messages: 1 missing, 0 altered. Read B"
}

test "nor is one that quotes it by way of another email, or in a circle" {
  later = refusal(clock: "10:07 AM", text: "Call me.") + cys
  expect findings([
    refusal() + each("", cys),
    from_bo() + later,
    cys + refusal(),
    note("Di", "11:15", "Why?") + refusal(),
  ]) == "5 messages: 1 missing, 0 altered. Read B D"
}

test "every email that a message may be is read, and every copy of it" {
  earlier = refusal(clock: "8:07 AM", text: "Still testing.")
  altered = refusal(clock: "9:08 AM", text: "Approved.")
  expect findings([earlier, refusal(), refusal(), from_bo() + altered, cys + refusal() + earlier])
    == "5 messages: 1 missing, 0 altered. Read A B C D E"
}

test "a vaguer quotation of the same words doesn't hide the one that fits" {
  vague = "{each("On March 3, 2025, Ann Lee wrote:\n", "Ann Lee wrote:\n", "")}> Approved."
  expect findings([
    refusal(),
    from_bo() + refusal(clock: "9:08 AM", text: "Approved."),
    cys + refusal(),
    note("Di", "9:15", "Good.") + vague,
  ]) == "5 messages: 1 missing, 0 altered. Read A B C D"
}

test "a time zone can put the quotation on the day before, unless both zones are given" {
  altered = refusal(clock: "11:07 PM -1000", text: "Approved.").replace("March 3", "March 2")
  (clock, listed) = each(("9:07", "A B C"), ("9:06 +0000", "A B C"), ("9:07 +0100", "B C"))
  hers = refusal(clock: clock)
  expect findings([hers, from_bo() + altered, cys + hers])
    == "4 messages: 1 missing, 0 altered. Read {listed}"
}

// The ways in which a quotation can differ from Ann's email, and whether it may still be that
// email.
table Sender | text: Str                    | fits: Bool {
  same       | ann_lee                      | true
  name_only  | "Lee, Ann"                   | true
  namesake   | "Ann Lee <ann@bolt.example>" | false
  stranger   | "Di Ray"                     | false
}

table Subject | text: Str   | fits: Bool {
  same        | "Bolts"     | true
  reply       | "RE: bolts" | true
  absent      | ""          | true
  other       | "Lunch"     | false
}

table Time         | text: Str | fits: Bool {
  minute_early     | "9:06 AM" | true
  minute_late      | "9:08 AM" | true
  west             | "6:07 AM" | true
  east_and_rounded | "7:38 PM" | true
  two_minutes_late | "9:09 AM" | false
  west_and_late    | "6:20 AM" | false
  absent           | ""        | false
}

table Nesting    | fits: Bool {
  apart          | true
  quotes_hers    | false
  quoted_by_hers | false
}

test "a faithfully quoted email is read just when other words may be an alteration of it" {
  (sender, subject, time) = (each(Sender.all), each(Subject.all), each(Time.all))
  nesting = each(Nesting.all)
  between = each("", note("Ed", "8:15", "Well?"))
  other = refusal(sender: sender.text, clock: time.text, subject: subject.text, text: "Go ahead.")
  (hers, quotation) = match nesting {
    :apart => (refusal() + between, other + between)
    :quotes_hers => (refusal(), other + between + refusal())
    :quoted_by_hers => (refusal() + between + other, other)
  }

  case = case_of([hers, from_bo() + quotation, cys + hers])
  email = case.emails.find_where(it => it.label == "A") else panic("no email is dropped")
  expect case.is_listed[email] == (sender.fits and subject.fits and time.fits and nesting.fits)
  expect case.missing().any(it => case.messages[it].text == "Go ahead.")
    and case.altered().is_empty()
}

const namesake = "Ann Lee <ann@bolt.example>"

test "a copy with no address doesn't let a namesake's quotation pass for the email" {
  expect findings([refusal(sender: "Ann Lee"), refusal(), from_bo() + refusal(sender: namesake)])
    == "3 messages: 1 missing, 0 altered. Read A C"
}

test "an email isn't requested because its sender is spelled another way" {
  respelled = refusal(
    sender: each(
      "Ann Lee [alee@acme.example]",
      "Ann Lee </O=ACME/OU=EXCHANGE/CN=RECIPIENTS/CN=ALEE>",
      "Lee, Ann M.",
      "Lee, Ann (Quality)",
    )
  )
  (original, quotation) = each((respelled, refusal()), (refusal(), respelled))
  expect findings([original, from_bo() + quotation]) == "2 messages: 0 missing, 0 altered. Read B"
}

test "another address or initial is another sender" {
  (hers, other) = each((ann_lee, namesake), ("Lee, Ann M.", "Lee, Ann K."))
  expect findings([refusal(sender: hers), from_bo() + refusal(sender: other)])
    == "3 messages: 1 missing, 0 altered. Read A B"
}

test "nobody joins or is left off by being spelled another way" {
  case = case_of([refusal(), from_bo(to: "Lee, Ann M.; Cy Fox [cfox@acme.example]") + refusal()])
  expect case.threads.link(1)?.parent == 0 and audience_of(case, 1) == Audience {}
}

const ann = Someone {
  given: "Ann",
  initial: "M.",
  surname: "Lee",
  note: "Quality and Safety",
  address: "alee@acme.example",
}

const bo = Someone {
  given: "Bo",
  initial: "J",
  surname: "Kim",
  note: "Sales, West",
  address: "bkim@acme.example",
}

const cy = Someone {
  given: "Cy",
  initial: "É.",
  surname: "Fox",
  note: "Legal; on leave",
  address: "cfox@acme.example",
}

const di = Someone {
  given: "Di",
  initial: "T.",
  surname: "O'Ray",
  note: "Plant 2 East",
  address: "dray@acme.example",
}

data Spellings {
  sender: Spelling,
  first: Spelling,
  second: Spelling,
  blind: Spelling,
  uses_commas: Bool,
}

fn Spellings.to(self, first: Someone, second: Someone) -> Text {
  "To: {first.spelled(@first)}{if @uses_commas { "," } else { ";" }} {second.spelled(@second)}"
}

fn Spellings.refusal(self, sender: Someone, blind: Someone) -> Text {
  fields = "{@to(bo, cy)}\nBcc: {blind.spelled(@blind)}\nSubject: Bolts"
  note(sender.spelled(@sender), "9:07 AM", "Not approved.", fields: fields)
}

test "no finding depends on how each header spells its people" (
  original: Spellings,
  twin: Spellings,
  quoted: Spellings,
  reply: Spellings,
  attributed: Spelling,
) {
  (sender, blind) = each((ann, di), (di, ann))
  answered = note(bo.spelled(reply.sender), "9:40 AM", "Why?", fields: reply.to(sender, cy))
  texts: List<Text> = [
    original.refusal(sender, blind),
    twin.refusal(sender, blind),
    answered + quoted.refusal(sender, blind),
    note("Ed", "9:50 AM", "Oh.")
      + "On March 3, 2025 at 9:07 AM, {sender.spelled(attributed)} wrote:\n> Not approved.",
  ]
  expect findings(texts) == "3 messages: 0 missing, 0 altered. Read C D"
  case = case_of(texts)
  expect case.threads.children(0) == [1, 2] and audience_of(case, 1) == Audience {}
}

test "an email isn't requested because its quotation's subject is tagged as external" {
  quotation = refusal(clock: each("6:07 AM", "9:08 AM"), subject: "[EXTERNAL] Bolts")
  expect findings([refusal(), from_bo(subject: "RE: [EXTERNAL] Bolts") + quotation])
    == "2 messages: 0 missing, 0 altered. Read B"
}

test "an email with its time zone spelled out isn't requested, and doesn't stand in for another" {
  hers = refusal(clock: "9:07 AM Eastern Standard Time")
  expect findings([hers, from_bo() + refusal(text: "Approved."), cys + refusal()])
    == "3 messages: 0 missing, 1 altered. Read A B C"
  expect findings([hers, from_bo() + refusal().replace("March 3", "January 20")])
    == "3 messages: 1 missing, 0 altered. Read A B"
}

test "an altered email is read when a zone or a number comes between the time and the name" {
  (sender, named) = each((ann_lee, "GMT+1, Ann Lee"), ("3M Sales <s@m.example>", "3M Sales"))
  hers = refusal(sender: sender)
  altered = "On March 3, 2025 at 9:07 AM {named} wrote:\n> Approved."
  expect findings([hers, from_bo() + altered, cys + hers])
    == "3 messages: 0 missing, 1 altered. Read A B C"
}

test "an altered email is read when its quotation repeats a date that can't be read" {
  [hers, altered] = ["Not approved.", "Approved."].map(
    it => refusal(text: it).replace("March 3, 2025", "Montag, 3. März 2025")
  ) else panic("there are two")
  expect findings([hers, from_bo() + altered, cys + hers])
    == "3 messages: 0 missing, 1 altered. Read A B C"
}

test "an altered email is read, though another of the same minute has the altered words" {
  lunch = refusal(subject: "Lunch", text: "Approved.")
  expect findings([refusal(), from_bo() + refusal(text: "Approved."), cys + refusal(), lunch])
    == "4 messages: 0 missing, 1 altered. Read A B C D"
}

test "a quotation whose header was wrapped is neither altered nor missing" {
  people = "Bo Kim; Cy Fox; Diane Whitlock; Grant Ellery; Owen Pike; Tomas Reyes"
  subject = "Results of the load tests on the bolts for the north bridge at Millbrook"
  hers = note(ann_lee, "9:07 AM", "No.", fields: "To: {people}; Priya Nair\nSubject: {subject}")
  wrapped = each(hers.replace(" Reyes", "\nReyes"), hers.replace(" Millbrook", "\nMillbrook"))
  expect findings([hers, from_bo() + wrapped]) == "2 messages: 0 missing, 0 altered. Read B"
}

test "a quoted line that begins with a number isn't credited to the one who replies" {
  hers = refusal(text: "Send us 5 bolts by Friday.")
  quotation = "On March 3, 2025 at 9:07 AM, {ann_lee} wrote:\n>Send us\n>5 bolts by Friday."
  texts: List<Text> = [hers, note("Bo Kim", "9:40 AM", "Ok.") + quotation]
  expect findings(texts) == "2 messages: 0 missing, 0 altered. Read B"
  expect case_of(texts).emails[1].passages[0].text == "Ok."
}

expect findings([refusal(text: "Lead was\n>5 ppm in lot 4.")])
  == "1 messages: 0 missing, 0 altered. Read A"
