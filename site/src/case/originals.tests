// Whether a quotation is connected with its original, judged by what the paralegal is told.
import ./case { Case }
import ./piles { ann_lee, from_ann, from_bo, from_cy, pile }

fn findings(texts: List<Text>) -> Text {
  case = Case(pile(texts))
  listed = List.filled_by(texts.size, e => e).filter(e => case.is_listed[e])
  "{case.messages.size} messages: {case.missing().size} missing, {case.altered().size} altered. "
    + "Read {listed.map(e => case.emails[e].label).sorted().join(" ")}"
}

// Ann's email is E0. Bo's is E1 and has this quotation, and Cy's is E2 and quotes her faithfully.
fn findings_with(quotation: Str) -> Text {
  findings([from_ann(), from_bo() + quotation, from_cy() + from_ann()])
}

test "an email that a quotation may have altered is read" {
  clock = each("9:08 AM", "6:07 AM")
  quotation = each(
    from_ann(clock: clock, text: "Approved."),
    "On March 3, 2025 at {clock}, {ann_lee} wrote:\n> Approved.",
  )
  expect findings_with(quotation) == "4 messages: 1 missing, 0 altered. Read E0 E1 E2"
}

test "other words at another time are only a missing message" {
  expect findings_with(from_ann(clock: "9:20 AM", text: "Approved."))
    == "4 messages: 1 missing, 0 altered. Read E1 E2"
}

test "a message that quotes an email is no alteration of it" {
  expect findings([
    from_ann(),
    from_bo() + from_ann(clock: "9:08 AM", text: "Call me.") + from_ann(),
  ]) == "3 messages: 1 missing, 0 altered. Read E1"
}
