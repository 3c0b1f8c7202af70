import ./request { loose_ends }
import ./verdicts { verdicts_of }
import ../helpers/emails { ann_lee, bo_kim, from_bo, note }
import ../helpers/piles { case_of, findings_in }
import ../helpers/spellings { Someone, Spelling }

const gil_roth = "Gil Roth <groth@law.example>"

fn approval(recipients: Str) -> Text {
  note(ann_lee, "9:07 AM", "Approved.", fields: "{recipients}\nSubject: Bolts")
}

const copied = approval("To: {bo_kim}\nCc: {gil_roth}")
const reply = from_bo(clock: "9:40 AM")

fn first_verdict(texts: List<Text>) -> Text {
  case = case_of(texts)
  verdicts_of(case)[0].why(case)
}

test "an email is read if its quotation drops a Cc, and is neither altered nor requested" {
  texts: List<Text> = [copied, reply + approval("To: {bo_kim}")]
  expect findings_in(case_of(texts)) == "2 messages: 0 missing, 0 altered. Read A B"
  expect first_verdict(texts) == "A quotation in B leaves out {gil_roth}"
  expect loose_ends(case_of(texts)).is_empty()
}

test "it's skipped if the quotation has everyone in its To or Cc, or gives no such recipients" {
  quotation = each(
    approval("To: {bo_kim}\nCc: Gil Roth"),
    approval("To: Bo Kim; Gil Roth"),
    approval("Cc: groth@law.example; Kim, Bo"),
    approval("Bcc: Di Ray"),
    "On March 3, 2025 at 9:07 AM, {ann_lee} wrote:\n> Approved.",
  )
  expect first_verdict([copied, reply + quotation]) == "All of it is in B"
}

test "a recipient who is replaced, or moved to Bcc, is left out" {
  recipients = each("To: Di Ray", "To: Bo Kim <bo@other.example>", "To: Di Ray\nBcc: Bo Kim")
  expect first_verdict([approval("To: {bo_kim}"), reply + approval(recipients)])
    == "A quotation in B leaves out {bo_kim}"
}

test "the reasons say which emails leave out whom, though another quotes it whole" {
  (to_bo, to_gil) = (approval("To: Bo Kim"), approval("To: Gil Roth"))
  expect first_verdict([
    copied,
    reply + to_bo,
    note("Cy", "9:45 AM", "Good.") + to_gil,
    note("Di", "9:50 AM", "Fine.") + reply + to_bo,
    note("Ed", "9:55 AM", "Yes.") + copied,
  ]) == "A quotation in B, D leaves out {gil_roth}; A quotation in C leaves out {bo_kim}"
}

expect findings_in(case_of([copied, copied, reply + approval("To: Bo Kim")]))
  == "2 messages: 0 missing, 0 altered. Read A B C"

test "one bare name doesn't stand for two namesakes, but does for one person who is listed twice" {
  (cc, quoted, verdict) = each(
    ("Bo Kim <bo@law.example>", "Bo Kim", "A quotation in B leaves out Bo Kim <bo@law.example>"),
    ("Bo Kim <bo@law.example>", "Bo Kim; Bo Kim", "All of it is in B"),
    ("Bo Kim <bo@law.example>", "Bo Kim; {bo_kim}", "All of it is in B"),
    ("Kim, Bo", "Bo Kim", "All of it is in B"),
  )
  expect first_verdict([approval("To: {bo_kim}\nCc: {cc}"), reply + approval("To: {quoted}")])
    == verdict
}

type Field = absent | to | cc
data Entry { field: Field, spelling: Spelling }

const surnames: List<Text> = ["Kim", "Roth", "O'Ray", "Fox"]

fn addressed(entries: [Entry]) -> Text {
  var to = "To:", cc = "Cc:"
  for i, entry in entries {
    person = Someone {
      given: "Bo",
      initial: "J.",
      surname: surnames[i],
      note: "Legal",
      address: "p{i}@a.example",
    }

    if entry.field == :to { to.add(" {person.spelled(entry.spelling)};") }
    if entry.field == :cc { cc.add(" {person.spelled(entry.spelling)};") }
  }

  approval("{to}\n{cc}")
}

test "an email is read just when a quotation lacks a recipient, and the reason names just those" (
  own: [Entry; 4],
  quoted: [Entry; 4],
) {
  verdict = first_verdict([addressed(own), reply + addressed(quoted)])
  gives_some = quoted.any(it => it.field != :absent)
  for i, surname in surnames {
    expect verdict.contains(surname)
      == (gives_some and own[i].field != :absent and quoted[i].field == :absent)
  }

  expect verdict == "All of it is in B" or verdict.starts_with("A quotation in B leaves out ")
}
