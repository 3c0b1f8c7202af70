// How a subject is spaced makes no difference.
import ../mail/wording { wording_of }
import ../helpers/emails {
  ann_lee, as_sent, bo_kim, from_ann, from_bo, from_cy, gmail_quotation, note,
}
import ../helpers/piles { cells, findings_in, items, taken_in }

test "an altered email is read, though its quotation spaces the subject differently" {
  quotation = from_ann(subject: "Bolts. Urgent", text: "Ship them.")
  case = taken_in([
    from_ann(subject: "Bolts.  Urgent"),
    from_bo() + quotation,
    from_cy() + gmail_quotation(),
  ])
  expect findings_in(case) == "3 messages: 0 missing, 1 altered. Read A B C"
  expect items(case).is_empty()
  expect cells(case, ["Subject"])[0] == "Bolts.  Urgent"
}

test "a folded subject brings no request" {
  folded = from_ann(subject: "Bolts for the\n\tbridge")
  quotation = from_ann(subject: "Bolts for the bridge")
  case = taken_in([each(as_sent(folded), folded), from_bo() + quotation], name: "a.eml")
  expect findings_in(case) == "2 messages: 0 missing, 0 altered. Read B"
  expect items(case).is_empty()
}

test "copies that differ only in the spacing of their subjects are one message" {
  case = taken_in([from_ann(subject: "Bolts.  Urgent"), from_ann(subject: "Bolts. Urgent")])
  expect cells(case, ["Source"]) == ["A; B"]
}

table Subject | text: Str {
  plain       | "Bolts for lot 7"
  reply       | "RE: Bolts for lot 7"
  tagged      | "[EXT] FW: bolts for lot 7"
  other       | "Lunch at noon"
}

table Gap | text: Str {
  one     | " "
  two     | "  "
  tab     | "\t"
  mixed   | " \t "
  hard    | "\u{a0}"
  folded  | "\n\t"
}

table Clock | text: Str {
  same      | "9:07 AM"
  rounded   | "9:08 AM"
  zoned     | "10:07 AM"
}

// A copy of Ann's email, or a quotation of it. Its subject has `gap` for each space.
data Sighting { subject: Subject, gap: Gap, clock: Clock, is_quoted: Bool, is_altered: Bool }

fn outcome(sightings: [Sighting]) -> (Text, List<Text>) {
  emails = sightings.map(it => {
    subject = it.subject.text.replace(" ", it.gap.text)
    text = if it.is_altered { "Ship them." } else { "Hold the bolts." }
    email = note(ann_lee, it.clock.text, text, fields: "Subject: {subject}\nTo: {bo_kim}")
    if it.is_quoted { from_bo() + email } else { email }
  })

  case = taken_in(emails.map(email => email.bytes))
  (findings_in(case), items(case).map(item => wording_of(item)))
}

test "spacing a pile's subjects changes neither the counts, the reading list nor the request" (
  drawn: List<Sighting>,
) {
  sightings = drawn.first_items(6)
  expect outcome(sightings) == outcome(sightings.map(it => Sighting { ..it, gap: :one }))
}
