// Helpers that write small piles of email for tests.
import csv
import ../mail/asides { Switch }
import ../mail/document { Document }
import ../mail/email { Email }

import ../case/case { Case }
import ../case/matching
import ../case/request { draft_letter }

// The emails are labeled E0, E1 and so on.
pub fn pile(texts: List<Text>) -> List<Email> {
  List.filled_by(texts.size, i => Document { label: "E{i}", text: texts[i] }.read("e{i}"))
}

pub fn matched_pile(texts: List<Text>) -> List<Email> {
  var emails = pile(texts)
  matching.identify(edit emails)
  emails
}

pub fn findings_in(case: Case) -> Text {
  listed = List.filled_by(case.emails.size, e => e).filter(e => case.is_listed[e])
  "{case.messages.size} messages: {case.missing().size} missing, {case.altered().size} altered. "
    + "Read {listed.map(e => case.emails[e].label).sorted().join(" ")}"
}

// The items of the letter, without their numbers.
pub fn items(case: Case) -> List<Text> {
  draft_letter(case).trim().split_text("\n\n")[2..].map(item => "{item.cut(' ').1 else ""}")
}

// The cells under these titles, with a bar between them, for each row of a download.
pub fn read_columns(download: Str, titles: [Str]) -> List<Text> {
  rows = csv.rows(download, ',') catch _ { panic("it's CSV") }
  columns = titles.map(title => rows[0].find(title) else panic("there's such a column"))
  rows[1..].map(row => columns.map(column => row[column]).join("|"))
}

// The emails are labeled A, B and so on, and after Z by number.
pub fn documents_of(texts: List<Text>) -> Map<Text, Document> {
  documents = List.filled_by(texts.size, i => Document { label: label_of(i), text: texts[i] })
  Map.of(documents, document => (document.label, document))
}

fn label_of(i: Int) -> Text {
  if i < 26 { "{Char('A' + u8(i))}" } else { "{i}" }
}

pub fn case_with(texts: List<Text>, on: List<Switch>) -> Case {
  Case.of(documents_of(texts), on: on)
}
