import ../helpers/emails { bo_kim, cy_fox, from_ann, from_bo, from_cy, note, refusal }
import ../helpers/piles { case_of }

const first = note("Ann", "9:07", "The bolts are here.")
const second = note("Bo", "9:20", "Count them.")

fn explanations(texts: List<Text>) -> List<Text> {
  case = case_of(texts)
  verdicts_of(case).map(verdict => verdict.why(case))
}

test "a skipped email names one that has all of it" {
  expect explanations([first, note("Cy", "9:45", "Twelve.") + second + first]) == [
    "All of it is in B",
    "Its text is nowhere else on the list; Quotes a missing message from Bo",
  ]
}

test "a skipped email names several if no one email has all of it" {
  texts: List<Text> = [
    second + first,
    note("Cy", "9:45", "Twelve.") + second,
    note("Di", "9:55", "Good.") + first,
  ]
  expect explanations(texts)[0] == "All of it is in B and C"
}

test "an email that may have been altered names each email that has the other words, once" {
  (late, west) = (refusal(clock: "9:08", text: "Approved."), refusal(clock: "6:07", text: "Go."))
  expect explanations([
    refusal(),
    from_bo() + each(late, west),
    from_cy(clock: "9:30 AM") + refusal(),
  ])[0] == "It may have been altered in a quotation in B"
  expect explanations([refusal(), from_cy(clock: "9:30 AM") + late + west, from_bo() + late])[0]
    == "It may have been altered in a quotation in B, C; Its text is nowhere else on the list"
}

test "those whom a quotation leaves out are named after what the email has" {
  hers = from_ann(to: "{bo_kim}; {cy_fox}\nAttachments: test.pdf")
  expect explanations([hers, from_bo() + from_ann()])[0]
    == "Carries test.pdf; A quotation in B leaves out {cy_fox}"
}

test "an email that's read for the words in a header says which they are" {
  (line, reason) = each(
    ("Importance: shred the report", "A header in it says “Importance: shred the report”"),
    ("Cc: Di Ray", "A quoted header has words that the list would lack: di, ray"),
    (
      "Cc: Aa Bb; Dd Ee; Ff Gg; Hh Ii",
      "A quoted header has words that the list would lack: aa, bb, dd, ee, ff, gg and 2 more",
    ),
  )
  doctored = refusal(subject: "Bolts\n{line}")
  expect explanations([
    refusal(),
    from_bo() + doctored,
    from_cy(clock: "9:30 AM") + from_bo() + refusal(),
  ])[2] == reason
}

test "a skipped email's reason mentions boilerplate if a switch touches it or its stand-in" {
  (original, quotation, reason) = each(
    ("Go.[cid:1]", "Go.", "All of it is in B, apart from boilerplate"),
    ("Go.", "Go.[cid:1]", "All of it is in B, apart from boilerplate"),
    ("Don’t go.", "Don’t go.", "All of it is in B"),
  )
  other = note("Cy", "11:30 AM", "[cid:2]")
  reply = from_bo() + from_ann(text: quotation)
  case = case_of([from_ann(text: original), reply, other], on: [:pictures])
  expect verdicts_of(case)[0].why(case) == reason
}
