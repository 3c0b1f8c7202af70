// Helpers that make a pile of some emails, and read back what the paralegal is told about it. The
// emails are labeled A, B and so on in the order given, and after Z by number.
import csv

import ../case/case { Case }
import ../case/chronology { chronology }
import ../case/matching
import ../case/request { draft_letter }
import ../mail/asides { Switch }
import ../mail/document { Document }
import ../mail/email { Email }
import ../mail/intake { read_documents }

pub fn label_of(i: Int) -> Text {
  if i < 26 { "{Char('A' + u8(i))}" } else { "{i}" }
}

// Each text is an email as it's saved, which is plain text.
pub fn documents_of(texts: List<Text>) -> Map<Text, Document> {
  documents = List.filled_by(texts.size, i => Document { label: label_of(i), text: texts[i] })
  Map.of(documents, document => (document.label, document))
}

pub fn case_of(texts: List<Text>, on: [Switch] = []) -> Case {
  Case.of(documents_of(texts), on: on)
}

// Here each is an email as it arrives, which may have to be decoded, or be refused. The first is a
// file with this name, or else is pasted.
pub fn taken_in(sources: [[u8]], name: Str = "") -> Case {
  case_as_labeled(List.filled_by(sources.size, i => {
    [document] = read_documents(sources[i], if i == 0 { name } else { "" }) else panic("it's one")
    Document { ..document, label: label_of(i) }
  }))
}

// For documents whose own labels matter.
pub fn case_as_labeled(documents: [Document], on: [Switch] = []) -> Case {
  Case.of(Map.of(documents, document => (document.id(), document)), on: on)
}

// A Case sorts its emails by time. These stay in the order given, to test matching by itself.
pub fn matched_emails(texts: List<Text>) -> List<Email> {
  var emails = documents_of(texts).map((id, document) => document.read(id))
  matching.identify(edit emails)
  emails
}

pub fn findings_in(case: Case) -> Text {
  "{case.messages.size} messages: {case.missing().size} missing, {case.altered().size} altered. "
    + "Read {listed_in(case)}"
}

// The labels of the emails on the reading list.
pub fn listed_in(case: Case) -> Text {
  listed = List.filled_by(case.emails.size, e => e).filter(e => case.is_listed[e])
  listed.map(e => case.emails[e].label).sorted().join(" ")
}

// The items of the request, without their numbers.
pub fn items(case: Case) -> List<Text> {
  draft_letter(case).trim().split_text("\n\n")[2..].map(item => "{item.cut(' ').1 else ""}")
}

// The cells under these titles, with a bar between them, for each row of a download.
pub fn read_columns(download: Str, titles: [Str]) -> List<Text> {
  rows = csv.rows(download, ',') catch _ { panic("it's CSV") }
  columns = titles.map(title => rows[0].find(title) else panic("there's such a column"))
  rows[1..].map(row => columns.map(column => row[column]).join("|"))
}

// The same, for each row of the chronology.
pub fn cells(case: Case, titles: [Str]) -> List<Text> { read_columns(chronology(case), titles) }
