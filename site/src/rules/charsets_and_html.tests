// What the paralegal is told about emails that have to be decoded first.
import ../case/case { Case }
import ../helpers/emails { ann_lee, bo_kim, from_ann, from_bo }
import ../helpers/piles { findings_in, taken_in }

const anns_header = "From: {ann_lee}\nTo: {bo_kim}\nDate: March 3, 2025 9:07 AM\nSubject: Bolts\n"

fn texts_of(case: Case) -> List<Text> { case.emails.map(email => email.passages[0].wording) }

fn in_utf8(before: Str, byte: u8, after: Str) -> List<u8> {
  concat([anns_header, "Content-Type: text/plain; charset=utf-8\n\n", before, [byte], after])
}

test "emails that differ only in a byte that isn't UTF-8 are both read" {
  case = taken_in([in_utf8("Pay ", 0xa3, "500."), in_utf8("Pay ", 0x80, "500.")])
  expect texts_of(case) == ["Pay £500.", "Pay €500."]
  expect findings_in(case) == "2 messages: 0 missing, 0 altered. Read A B"
}

test "such a byte doesn't garble the good UTF-8 beside it" {
  case = taken_in([in_utf8("Núñez ", 0xa3, "500"), from_bo() + from_ann(text: "Núñez £500")])
  expect findings_in(case) == "2 messages: 0 missing, 0 altered. Read B"
}

const in_html = "Content-Type: text/html\n\n"

test "a quotation that strikes out other words alters an email" {
  hers = "{anns_header}{in_html}The price is <s>$40</s> $55."
  (quoted, findings) = each(
    ("$40 <s>$55</s>", "2 messages: 0 missing, 1 altered. Read A B"),
    ("$40 $55", "2 messages: 0 missing, 1 altered. Read A B"),
    ("<del>$40 </del>$55", "2 messages: 0 missing, 0 altered. Read B"),
  )
  his = "From: {bo_kim}\nDate: March 3, 2025 9:40 AM\nSubject: RE: Bolts\n{in_html}<p>Ok.</p>"
    + "From: Ann Lee<br>Sent: March 3, 2025 9:07 AM<br>To: Bo Kim<br>Subject: Bolts"
    + "<p><br>The price is {quoted}.</p>"
  case = taken_in([hers, his])
  expect texts_of(case) == ["The price is [struck: $40] $55.", "Ok."]
  expect findings_in(case) == findings
}
