// Words that are taken for a header have to be read too.
import ../mail/fields { field_names }
import ../helpers/emails { ann_lee, from_bo, from_cy, refusal }
import ../helpers/piles { case_of, listed_in }

fn to_read(texts: List<Text>) -> Text { listed_in(case_of(texts)) }

// Ann's email is A. Bo's is B and has this quotation. Cy's is C, and quotes them both plainly.
fn to_read_with(quotation: Str) -> Text {
  to_read([refusal(), from_bo() + quotation, from_cy() + from_bo() + refusal()])
}

fn ann_with(line: Str) -> Text { refusal(subject: "Bolts\n{line}") }

test "the only email with an extra line under a quotation's subject is read" {
  expect to_read_with(refusal()) == "C"
  expect to_read_with(ann_with("Importance: shred the test report")) == "B C"
}

const secret = "shred the test report"

test "so is one with words in any field that a header can have" {
  field = each(field_names.filter(name => name is not "From" | "Sent" | "To" | "Subject"))

  // A second time is text, which alters Ann's email.
  listed = if field == "Date" { "A B C" } else { "B C" }
  expect to_read_with(ann_with("{field}: {secret}")) == listed
}

test "so is one with words that run on from a field, or hide in a name" {
  (plain, doctored) = each(
    ("\nSent:", " {secret}\nSent:"),
    ("\nSent:", "\n  {secret}\nSent:"),
    ("\nTo:", "\n  {secret}\nTo:"),
    ("\nTo:", " ({secret})\nTo:"),
    ("\nSubject:", "; {secret}\nSubject:"),
    ("\nSubject:", ",\n{secret}\nSubject:"),
    ("Ann Lee", "Ann Lee ({secret})"),
    ("Ann Lee", "{secret}"),
    ("Bo Kim", "Bo 销毁 Kim"),
  )
  expect to_read_with(refusal().replace(plain, doctored)) == "B C"
}

test "so is one with words in an attribution" {
  line = each(
    "On March 3, 2025 at 9:07 AM, {secret} {ann_lee} wrote:",
    "On March 3, 2025 at 9:07 AM, {ann_lee} {secret} wrote:",
    "On March 3, 2025 at 9:07 AM, Ann Lee ({secret}) wrote:",
  )
  expect to_read_with("{line}\n> Not approved.") == "B C"
}

test "a remark is compared word for word, and a faithful quotation stands in for it" {
  remark = ann_with("Importance: do shred it")
  (quoted, listed) = each(
    ("Importance: do not shred it", "B C"),
    ("Importance: it do shred", "B C"),
    ("*Importance:* do\n  shred it", "C"),
  )
  expect to_read([refusal(), from_bo() + remark, from_cy() + from_bo() + ann_with(quoted)])
    == listed
}

test "an original is read for a remark that its quotation leaves out, and not for how it was filed" {
  (line, listed) = each(
    ("Importance: {secret}", "A B"),
    ("Sensitivity: {secret}", "A B"),
    ("Custodian: Lee\n  {secret}", "A B"),
    ("Importance: High\nSensitivity: Company-Confidential", "B"),
    ("Bates: X-1\nCustodian: Lee\nMessage-ID: <a@b>\nReferences: <c@d>\n <e@f>", "B"),
  )
  expect to_read([ann_with(line), from_bo() + refusal()]) == listed
}

test "the only quotation that names a missing message's recipients is read" {
  bare = "On March 3, 2025 at 9:07 AM, {ann_lee} wrote:\n> Not approved."
  expect to_read([from_bo() + refusal(), from_cy() + from_bo() + bare]) == "A B"
}

test "a quotation isn't read for another mail program's way of writing the same header" {
  outlook = """
    From: Lee, Ann M. [mailto:alee@acme.example]
    Sent: Monday, March 3, 2025 9:07 AM
    To: KIM, BO <bkim@acme.example<mailto:bkim@acme.example>>; 'Cy Fox'
    Subject: [EXTERNAL] RE: Bolts

    Not approved.
    """
  quotation = each(
    "-----Original Message-----\n{outlook}",
    "________________________________\n{outlook.replace("From:", "*From:*")}",
    "Begin forwarded message:\n\n{outlook.replace("Sent:", "Date:")}",
    "On Mon, Mar 3, 2025 at 9:07\u{202f}AM Ann Lee <\nalee@acme.example> wrote:\n> Not approved.",
  )
  expect to_read_with(quotation) == "C"
}

// The lines that a body can have. Each WORD becomes a word that's nowhere else in the pile.
table Line    | text: Str {
  words       | "WORD"
  indented    | "  WORD"
  blank       | ""
  rule        | "-----Original Message-----"
  header      | "From: Ann Lee <alee@acme.example>\nSent: March 3, 2025 9:07 AM"
  sender      | "From: Ann Lee <alee@acme.example> WORD"
  date        | "Date: WORD"
  recipient   | "Cc: WORD,"
  subject     | "Subject: Bolts"
  flag        | "Importance: WORD"
  filing      | "Custodian: WORD"
  attribution | "On March 3, 2025 at 9:07 AM, WORD <alee@acme.example> wrote:"
  refusal     | "Not approved."
}

test "no word of a body is off the list, whatever its lines are taken for" (
  lines: List<(Line, Bool)>,
) {
  var body = "", plain = ""
  for i, (line, is_marked) in lines {
    text = line.text.lines().map(it => if is_marked { "> {it}" } else { "{it}" }).join("\n")
    body.add("{text.replace("WORD", "secret{i}x")}\n")
    if not text.contains("WORD") { plain.add("{text}\n") }
  }

  // Cy quotes Bo without the words, so only Bo's email has them.
  listed = to_read([refusal(), from_bo() + body, from_cy() + from_bo() + plain])
  if body.contains("secret") { expect listed.contains("B") }
}
