// An email's text can begin straight under its header, and mustn't be taken for part of it.
import ./opened { bo_answers, cells, hold, opened }
import ./piles { ann_lee, bo_kim, cy_fox, findings_in }
import ./verdicts { verdicts_of }

const to_last = "From: {ann_lee}\nSent: March 3, 2025 9:07 AM\nSubject: Bolts\nTo: {bo_kim}\n"

test "an indented line under a header's last address is text" {
  email = "{each("", "Message-ID: <1@a>\n")}{to_last}{each("  ", "\t")}Do not ship lot 7.\n"
  case = opened(["{email}Hold the bolts.", bo_answers()], name: each("a.txt", ""))
  expect findings_in(case) == "2 messages: 0 missing, 1 altered. Read A B"
  expect cells(case, ["To", "Text"])[0] == "{bo_kim}|Do not ship lot 7. Hold the bolts."
}

test "unless it has an address too" {
  email = "{each("", "Message-ID: <1@a>\n")}{to_last}  {cy_fox}\nHold the bolts."
  case = opened([email, bo_answers()], name: "a.txt")
  expect findings_in(case) == "2 messages: 0 missing, 0 altered. Read A B"
  expect cells(case, ["To", "Text"])[0] == "{bo_kim}; {cy_fox}|Hold the bolts."
  expect verdicts_of(case)[0].why(case) == "A quotation in B leaves out {cy_fox}"
}

fn dated(day: Str) -> Text { hold().replace("\n\nHold", "\nDate: {day}\nHold") }

test "a Date line under a header that has its time is text, in a quotation too" {
  (quoted, findings) = each(
    ("March 19", "2 messages: 0 missing, 1 altered. Read A B"),
    ("March 5", "2 messages: 0 missing, 0 altered. Read B"),
  )
  case = opened([each("", "Message-ID: <1@a>\n") + dated("March 5"), bo_answers(dated(quoted))])
  expect findings_in(case) == findings
  expect cells(case, ["Sent", "Text"])[0] == "Mar 3, 2025 at 9:07 AM|Date: March 5 Hold the bolts."
}
