// An email's text can begin straight under its header, and mustn't be taken for part of it.
import ../mail/header { Header }
import ../mail/intake { read_documents }
import ../case/chronology { chronology }
import ../case/verdicts { verdicts_of }
import ../helpers/emails { ann_lee, bo_kim, cy_fox, from_ann, from_bo, from_cy, gmail_quotation }
import ../helpers/piles { case_as_labeled, cells, findings_in, taken_in }

const to_last = "From: {ann_lee}\nSent: March 3, 2025 9:07 AM\nSubject: Bolts\nTo: {bo_kim}\n"

test "an indented line under a header's last address is text" {
  email = "{each("", "Message-ID: <1@a>\n")}{to_last}{each("  ", "\t")}Do not ship lot 7.\n"
  case = taken_in(["{email}Hold the bolts.", from_bo() + from_ann()], name: each("a.txt", ""))
  expect findings_in(case) == "2 messages: 0 missing, 1 altered. Read A B"
  expect cells(case, ["To", "Text"])[0] == "{bo_kim}|Do not ship lot 7. Hold the bolts."
}

test "unless it has an address too" {
  email = "{each("", "Message-ID: <1@a>\n")}{to_last}  {cy_fox}\nHold the bolts."
  case = taken_in([email, from_bo() + from_ann()], name: "a.txt")
  expect findings_in(case) == "2 messages: 0 missing, 0 altered. Read A B"
  expect cells(case, ["To", "Text"])[0] == "{bo_kim}; {cy_fox}|Hold the bolts."
  expect verdicts_of(case)[0].why(case) == "A quotation in B leaves out {cy_fox}"
}

fn dated(day: Str) -> Text { from_ann().replace("\n\nHold", "\nDate: {day}\nHold") }

test "a Date line under a header that has its time is text, in a quotation too" {
  (quoted, findings) = each(
    ("March 19", "2 messages: 0 missing, 1 altered. Read A B"),
    ("March 5", "2 messages: 0 missing, 0 altered. Read B"),
  )
  case = taken_in([each("", "Message-ID: <1@a>\n") + dated("March 5"), from_bo() + dated(quoted)])
  expect findings_in(case) == findings
  expect cells(case, ["Sent", "Text"])[0] == "Mar 3, 2025 at 9:07 AM|Date: March 5 Hold the bolts."
}

table Last   | field: Str {
  to         | "To: Bo Kim <bkim@acme.example>"
  bare       | "Cc: 'cfox@acme.example'"
  mailto     | "Bcc: Di Ray [mailto:dray@acme.example] (Legal)"
  path       | "Cc: Di Ray </O=ACME/CN=DRAY>"
  group      | "To: Legal: Bo Kim <bkim@acme.example>,\n  Cy Fox <cfox@acme.example>;"
  sender     | "From: Ann Lee <alee@acme.example>"
  reply_to   | "Reply-To: Ann Lee <ann@home.example>"
  message_id | "Message-ID: <1@acme.example>"
  references | "References: <2@acme.example>\n <3@acme.example>"
  subject    | "Subject: Bolts"
}

table First | text: Str {
  sentence  | "Do not ship lot N."
  indented  | "  Do not ship lot N."
  tabbed    | "\tSell N bolts @ $5."
  bracketed | "<lot N is cracked>."
  date      | "Date: March N."
  sent      | "Sent: N boxes."
  note      | "Place: room N."
}

type Form = pasted | with_id | quoted

// The header, which ends with this field, and then these lines.
fn laid_out(last: Last, form: Form, lines: Str) -> Text {
  name = last.field.cut(':').0
  others = [
    if form == :with_id { "Message-ID: <1@acme.example>" } else { "Importance: High" },
    "From: {ann_lee}",
    "{each("Sent", "Date")}: March 3, 2025 9:07 AM",
    "Subject: Bolts",
  ].filter(field => not field.starts_with(name))
  email = "{others.join("\n")}\n{last.field}\n{lines}"
  if form == :quoted { from_bo() + email } else { email }
}

fn as_read(email: Text) -> List<(Header, Text)> {
  taken_in([email]).emails[0].passages.map(it => (it.header, it.wording))
}

test "an email reads the same with or without a blank line under its header" (
  last: Last,
  form: Form,
  lines: List<First>,
) {
  text = List.filled_by(lines.size, i => lines[i].text.replace("N", "{i + 1}")).join("\n")

  // A Message-ID makes it raw email, whose subject can be folded.
  if (last, form) == (:subject, :with_id) and text.trim_start() != text { return }
  email = laid_out(last, form, "GAP{text}")

  // Raw email is refused if its header seems to go on both above and under a line of text.
  _ = read_documents(email.replace("GAP", "")) catch :damaged {
    expect email.contains("Message-ID") and lines.has(:note)
    return
  }

  expect as_read(email.replace("GAP", "")) == as_read(email.replace("GAP", "\n"))
}

table Mention | text: Str {
  bare        | "  Ask di@acme.example about WORD"
  angled      | "  Ask Di <di@acme.example> about WORD."
  titled      | "  WORD: ask di@acme.example"
  noted       | "  Di <di@acme.example> (WORD)"
  plain       | "  WORD"
}

// Bo's quotation gives no recipients, so only the words can put Ann's email on the list.
test "whatever an indented line is taken for, its words are in the chronology or are read" (
  last: Last,
  mention: Mention,
) {
  line = mention.text.replace("WORD", "cracks")

  // In the middle of a raw email's header, an indented line is no text.
  next_field = if last == :message_id { "" } else { each("", "Custodian: Lee\n") }
  email = laid_out(last, :pasted, "{line}\n{next_field}\nHold the bolts.")
  case = taken_in([email, from_cy() + gmail_quotation()])
  expect chronology(case).contains("cracks")
    or (case.is_listed[0] and verdicts_of(case)[0].why(case).contains("cracks"))
}

test "an .eml file's folded line is still part of its field" {
  email = "{each("", "MIME-Version: 1.0\n")}{to_last}  Cy Fox\n\nHold the bolts."
  expect cells(taken_in([email], name: "a.eml"), ["To", "Text"])
    == ["{bo_kim}; Cy Fox|Hold the bolts."]
  expect cells(taken_in([email], name: "a.txt"), ["To", "Text"])
    == ["{bo_kim}|Cy Fox Hold the bolts."]
}

test "an address under a last From line is a recipient's" {
  email = laid_out(:sender, :pasted, "  {cy_fox}\n  Hold the bolts.")
  expect cells(taken_in([email]), ["From", "To", "Text"]) == ["{ann_lee}|{cy_fox}|Hold the bolts."]
}

test "a Date line gives the time if the Sent line is empty" {
  email = "From: {ann_lee}\nSent:\nDate: March 3, 2025 9:07 AM\nHold the bolts."
  expect cells(taken_in([email]), ["Sent", "Text"]) == ["Mar 3, 2025 at 9:07 AM|Hold the bolts."]
}

test "a paste is taken in though a sentence comes straight under a header with a Message-ID" {
  text = "Do not ship the bolts."
  hers = "Message-ID: <1@acme.example>\nFrom: {ann_lee}\nTo: {bo_kim}\n"
    + "Date: March 3, 2025 9:07 AM\nSubject: Bolts\n{text}"
  case = case_as_labeled(read_documents("Bates: B\n{from_bo()}{from_ann(text: text)}=====\n{hers}"))
  expect cells(case, ["Text"]) == [text, "Shipping now."]
  expect findings_in(case) == "2 messages: 0 missing, 0 altered. Read B"
}

test "a name straight under a last To line is a recipient only after a separator" {
  (separator, to, text) =
    each((";", "{bo_kim}; Cy Fox", "Hold the bolts."), ("", bo_kim, "Cy Fox Hold the bolts."))
  email = "{to_last.trim()}{separator}\nCy Fox\n\nHold the bolts."
  expect cells(taken_in([email]), ["To", "Text"]) == ["{to}|{text}"]
}

test "a last Date line that's text doesn't make the lines above it part of the header" {
  header = "Sent: March 3, 2025 9:07 AM\nFrom: {ann_lee}\n"
  (lines, row) = each(
    ("Subject: Bolts\n  Hold the bolts.", "|Bolts|Hold the bolts. Date: March 5"),
    ("  {cy_fox}", "{cy_fox}||Date: March 5"),
  )
  expect cells(taken_in(["{header}{lines}\nDate: March 5"]), ["To", "Subject", "Text"]) == [row]
}
