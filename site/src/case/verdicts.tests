import csv

import ../mail/asides { Switch }
import ../mail/document { Document }
import ../helpers/boilerplate_samples { asked, asked_again, banner }
import ../helpers/emails { from_ann, from_bo, from_cy, note, refusal }
import ../helpers/piles { case_as_labeled, case_of }

const first = note("Ann", "9:07", "The bolts are here.")
const second = note("Bo", "9:20", "Count them.")

fn explanations(texts: List<Text>) -> List<Text> {
  case = case_of(texts)
  verdicts_of(case).map(verdict => verdict.why(case))
}

test "a skipped email names one that has all of it" {
  expect explanations([first, note("Cy", "9:45", "Twelve.") + second + first]) == [
    "All of it is in B",
    "Its text is nowhere else on the list; Quotes a missing message from Bo",
  ]
}

test "a skipped email names several if no one email has all of it" {
  texts: List<Text> = [
    second + first,
    note("Cy", "9:45", "Twelve.") + second,
    note("Di", "9:55", "Good.") + first,
  ]
  expect explanations(texts)[0] == "All of it is in B and C"
}

test "an email that may have been altered names each email that has the other words, once" {
  (late, west) = (refusal(clock: "9:08", text: "Approved."), refusal(clock: "6:07", text: "Go."))
  expect explanations([
    refusal(),
    from_bo() + each(late, west),
    from_cy(clock: "9:30 AM") + refusal(),
  ])[0] == "It may have been altered in a quotation in B"
  expect explanations([refusal(), from_cy(clock: "9:30 AM") + late + west, from_bo() + late])[0]
    == "It may have been altered in a quotation in B, C; Its text is nowhere else on the list"
}

test "the spreadsheet has the emails to read, and then the others" {
  documents = [
    Document { label: "E0", text: first },
    Document { label: "E1", text: second + first },
  ]
  rows = csv.rows(spreadsheet(case_as_labeled(documents)), ',')

  // A label that a spreadsheet could take for a number gets an apostrophe.
  expect rows[1..].map(row => row.join("|")) == [
    "'E1|Mar 3, 2025 at 9:20 AM|Bo|Bolts|To read|Its text is nowhere else on the list",
    "'E0|Mar 3, 2025 at 9:07 AM|Ann|Bolts|Skip|All of it is in E1",
  ]
}

test "an email that's read for the words in a header says which they are" {
  (line, reason) = each(
    ("Importance: shred the report", "A header in it says “Importance: shred the report”"),
    ("Cc: Di Ray", "A quoted header has words that the list would lack: di, ray"),
    (
      "Cc: Aa Bb; Dd Ee; Ff Gg; Hh Ii",
      "A quoted header has words that the list would lack: aa, bb, dd, ee, ff, gg and 2 more",
    ),
  )
  doctored = refusal(subject: "Bolts\n{line}")
  expect explanations([
    refusal(),
    from_bo() + doctored,
    from_cy(clock: "9:30 AM") + from_bo() + refusal(),
  ])[2] == reason
}

test "a skipped email's reason mentions boilerplate if a switch touches it or its stand-in" {
  (original, quotation, reason) = each(
    ("Go.[cid:1]", "Go.", "All of it is in B, apart from boilerplate"),
    ("Go.", "Go.[cid:1]", "All of it is in B, apart from boilerplate"),
    ("Don’t go.", "Don’t go.", "All of it is in B"),
  )
  other = note("Cy", "11:30 AM", "[cid:2]")
  reply = from_bo() + from_ann(text: quotation)
  case = case_of([from_ann(text: original), reply, other], on: [:pictures])
  expect verdicts_of(case)[0].why(case) == reason
}

test "with switches on, the spreadsheet names what was set aside in each email" {
  texts: List<Text> = [
    from_ann(text: "{banner}\nACME000101\n{asked}"),
    from_bo() + from_ann(text: "{banner}\n{asked_again}"),
    note("Cy", "11:30 AM", "Fine."),
  ]
  on: List<Switch> = [:phrase(banner), :stamps("ACME"), :curly_quotes, :pictures, :links]
  rows = csv.rows(spreadsheet(case_of(texts, on: on), has_switches: true), ',')
  expect rows.map(row => row[4..].join("|")) == [
    "Verdict|Why|Set aside",
    "To read|Its text is nowhere else on the list|Repeated links; Picture marks; Curly quotes; “{banner}”",
    "To read|Its text is nowhere else on the list|",
    "Skip|All of it is in B, apart from boilerplate|Page stamps ACME; “{banner}”",
  ]
}
