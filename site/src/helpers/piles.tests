// Helpers that write small piles of email for tests. Everything is sent on March 3, 2025.
import csv
import ../mail/document { Document }
import ../mail/email { Email }

import ../case/case { Case }
import ../case/matching
import ../case/request { draft_letter }

// One message, which quotes any that are joined on after it.
pub fn note(sender: Str, clock: Str, text: Str, fields: Str = "Subject: Bolts") -> Text {
  "From: {sender}\nSent: March 3, 2025 {clock}\n{fields}\n\n{text}\n\n"
}

// The emails are labeled E0, E1 and so on.
pub fn pile(texts: List<Text>) -> List<Email> {
  List.filled_by(texts.size, i => Document { label: "E{i}", text: texts[i] }.read("e{i}"))
}

pub fn matched_pile(texts: List<Text>) -> List<Email> {
  var emails = pile(texts)
  matching.identify(edit emails)
  emails
}

pub fn findings_in(case: Case) -> Text {
  listed = List.filled_by(case.emails.size, e => e).filter(e => case.is_listed[e])
  "{case.messages.size} messages: {case.missing().size} missing, {case.altered().size} altered. "
    + "Read {listed.map(e => case.emails[e].label).sorted().join(" ")}"
}

// The items of the letter, without their numbers.
pub fn items(case: Case) -> List<Text> {
  draft_letter(case).trim().split_text("\n\n")[2..].map(item => "{item.cut(' ').1 else ""}")
}

// Any two short messages that end with this are alike.
pub const notice = "\n\nThis message and any attachments are intended only for the named addressee "
  + "and may contain information that is confidential or protected by law. If you received it in "
  + "error, please notify the sender at once, delete every copy, and do not read, print, forward "
  + "or otherwise disclose its contents to anyone."

pub const ann_lee = "Ann Lee <alee@acme.example>"
pub const bo_kim = "Bo Kim <bkim@acme.example>"
pub const cy_fox = "Cy Fox <cfox@acme.example>"
pub const pat_cole = "Pat Cole <pcole@acme.example>"

// Ann refuses, and Bo and Cy each answer her.
pub fn from_ann(
  sender: Str = ann_lee,
  clock: Str = "9:07 AM",
  subject: Str = "Bolts",
  text: Str = "Not approved.",
) -> Text {
  note(sender, clock, text, fields: "To: {bo_kim}; {cy_fox}\nSubject: {subject}")
}

pub fn from_bo(to: Str = "{ann_lee}; {cy_fox}", subject: Str = "RE: Bolts") -> Text {
  note(bo_kim, "9:40 AM", "Shipping today.", fields: "To: {to}\nSubject: {subject}")
}

pub fn from_cy() -> Text {
  note(cy_fox, "9:30 AM", "Understood.", fields: "To: {ann_lee}; {bo_kim}\nSubject: RE: Bolts")
}

// The cells under these titles, with a bar between them, for each row of a download.
pub fn read_columns(download: Str, titles: [Str]) -> List<Text> {
  rows = csv.rows(download, ',') catch _ { panic("it's CSV") }
  columns = titles.map(title => rows[0].find(title) else panic("there's such a column"))
  rows[1..].map(row => columns.map(column => row[column]).join("|"))
}
