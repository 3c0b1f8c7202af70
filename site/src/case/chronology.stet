// Who said what, and when: a row for each message, whether it was handed over or reconstructed.
import unicode

import ../mail/header { Header }
import ../mail/people { full_names }
import ./attachments { files_of }
import ./case { Case }
import ./origins { origin_of }
import ./sources { Place }
import ./spreadsheets { sheet_of }

const column_titles: List<Text> = [
  "Sent", "From", "To", "Cc", "Bcc", "Subject", "Text", "Files", "Source", "Notes",
]

data Row { message: Size, header: Header, text: Text, files: Text, source: Text, notes: Text }

pub fn chronology(case: Case) -> Text {
  sheet_of(column_titles, rows_of(case).map(row => row.cells()))
}

fn rows_of(case: Case) -> List<Row> {
  case.messages.keys().map(message => row_of(case, message)).sorted_by(row => row.order())
}

// A date alone has the same minute as midnight, and comes before it.
fn Row.order(self) -> (Int, Int, Text, Text) {
  (@header.order(), @header.time_exactness(), alphabetical(@source), @source)
}

fn Row.cells(self) -> List<Text> {
  [
    @header.when(),
    @header.sender.full(),
    full_names(@header.to),
    full_names(@header.cc),
    full_names(@header.bcc),
    @header.subject,
    @text,
    @files,
    @source,
    @notes,
  ]
}

fn row_of(case: Case, message: Size) -> Row {
  Row {
    message,
    header: case.messages[message].header,
    text: case.basis_of(message).wording,
    files: file_names(case, message).join("; "),
    source: source_of(case, message),
    notes: notes_on(case, message).join("; "),
  }
}

// One copy may carry a file that another only names, and that makes one attachment.
fn file_names(case: Case, message: Size) -> List<Text> {
  files = files_of(case, message)
  carried = Set.of(files.filter(it => it.digest is not none).map(it => it.name))
  files.filter(it => it.digest is not none or not carried.has(it.name)).map(it => it.name)
}

fn source_of(case: Case, message: Size) -> Text {
  match origin_of(case, message) {
    :handed_over(_) => labels_at(case, case.messages[message].sources.originals())
    :reconstructed(sources) => "Reconstructed from {labels_at(case, sources.map(it => it.place))}"
  }
}

fn notes_on(case: Case, message: Size) -> List<Text> {
  var notes = List<Text>()
  misquotations = case.messages[message].variants.flat_map(variant => variant.places)
  if not misquotations.is_empty() { notes.push("Altered in {labels_at(case, misquotations)}") }
  if not case.basis_of(message).asides.is_empty() { notes.push("Boilerplate set aside") }
  notes
}

// The emails that have these places, each named once.
fn labels_at(case: Case, places: [Place]) -> Text {
  labels = Set.of(places.map(it => it.email)).map(email => case.emails[email].label)
  labels.sorted_by(label => (alphabetical(label), label)).join("; ")
}

// A key that puts "É" and "E" with "e", since a label can be a file's name.
fn alphabetical(text: Str) -> Text { unicode.nfd(unicode.lower(text)) }
