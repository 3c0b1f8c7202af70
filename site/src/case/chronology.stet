// Who said what, and when: a row for each message, whether it was handed over or reconstructed.
import unicode

import ../mail/asides { remainder }
import ../mail/email { Email }
import ../mail/header { Header }
import ../mail/people { full_names }
import ../mail/wording { is_wording_of }
import ./attachments { files_of }
import ./case { Case }
import ./messages { Message, has_its_variants, is_faithful }
import ./origins { origin_of }
import ./sources { Place }
import ./spreadsheets { sheet_of }

part proofs/chronology

const column_titles: List<Text> = [
  "Sent", "From", "To", "Cc", "Bcc", "Subject", "Text", "Files", "Source", "Notes",
]

data Row { message: Size, header: Header, text: Text, files: Text, source: Text, notes: Text }

pub fn chronology(case: Case) -> Text {
  sheet_of(column_titles, rows_of(case).map(row => row.cells()))
}

fn rows_of(case: Case) -> List<Row> {
  // Every message is there exactly once, so no passage of any email is without a row.
  claim is_permutation(result.map(row => row.message), case.messages.keys())
  claim every email in case.emails {
    every passage in email.passages { result.map(row => row.message).has(passage.message) }
  }

  claim every row in result { is_truthful(row, case) }
  claim every i in 1..result.size { may_precede(result[i - 1].header, result[i].header) }

  rows = case.messages.keys().map(message => row_of(case, message)).sorted_by(row => row.order())
  prove every i in 1..rows.size { may_precede(rows[i - 1].header, rows[i].header) } by {
    goes_by_the_clock(rows[i - 1].header, rows[i].header)
  }

  rows
}

// A date alone has the same minute as midnight, and comes before it.
fn Row.order(self) -> (Int, Int, Text, Text) {
  (@header.order(), @header.time_exactness(), alphabetical(@source), @source)
}

fn Row.cells(self) -> List<Text> {
  [
    @header.when(),
    @header.from_line(),
    full_names(@header.to),
    full_names(@header.cc),
    full_names(@header.bcc),
    @header.subject,
    @text,
    @files,
    @source,
    @notes,
  ]
}

fn row_of(case: Case, message: Size) -> Row {
  claim result.message == message and is_truthful(result, case)

  Row {
    message,
    header: case.messages[message].header,
    text: case.basis_of(message).wording,
    files: file_names(case, message).join("; "),
    source: source_of(case, message),
    notes: notes_on(case, message),
  }
}

// One copy may carry a file that another only names, and that makes one attachment.
fn file_names(case: Case, message: Size) -> List<Text> {
  files = files_of(case, message)
  carried = Set.of(files.filter(it => it.digest is not none).map(it => it.name))
  files.filter(it => it.digest is not none or not carried.has(it.name)).map(it => it.name)
}

fn source_of(case: Case, message: Size) -> Text {
  claim if is_withheld(message, case) { result.starts_with("Reconstructed from ") }

  match origin_of(case, message) {
    :handed_over(_) => labels_at(case, case.messages[message].sources.originals())
    :reconstructed(sources) => "Reconstructed from {labels_at(case, sources.map(it => it.place))}"
  }
}

fn notes_on(case: Case, message: Size) -> Text {
  claim result.starts_with("Altered in ")
    == is_disputed(message, case.basis_of(message).wording, case.emails)

  found = case.messages[message]
  proof has_variants_if_disputed(found, message, case.emails)
  var notes = List<Text>()
  if found.is_altered() {
    notes.push("Altered in {labels_at(case, found.variants.flat_map(it => it.places))}")
  }

  if not case.basis_of(message).asides.is_empty() { notes.push("Boilerplate set aside") }
  notes.join("; ")
}

// The emails that have these places, each named once.
fn labels_at(case: Case, places: [Place]) -> Text {
  labels = Set.of(places.map(it => it.email)).map(email => case.emails[email].label)
  labels.sorted_by(label => (alphabetical(label), label)).join("; ")
}

// A key that puts "É" and "E" with "e", since a label can be a file's name.
fn alphabetical(text: Str) -> Text { unicode.nfd(unicode.lower(text)) }

// The text is that of one passage of the message, and of an original if there is one. Nobody can
// take the row for an email that was handed over, or for undisputed words, when it isn't.
spec fn is_truthful(row: Row, case: Case) -> Bool {
  opaque
  message = case.messages[row.message]
  passage = message.basis.passage(case.emails)
  row.header == message.header
    and passage.message == row.message
    and message.basis.is_quotation() == is_withheld(row.message, case)
    and is_wording_of(row.text, remainder(passage.text, passage.asides))
    and (if is_withheld(row.message, case) { row.source.starts_with("Reconstructed from ") })
    and row.notes.starts_with("Altered in ") == is_disputed(row.message, row.text, case.emails)
}

spec fn is_disputed(message: Size, wording: Text, emails: [Email]) -> Bool {
  any email in emails {
    any passage in email.passages { passage.message == message and passage.wording != wording }
  }
}

spec fn is_withheld(message: Size, case: Case) -> Bool {
  every email in case.emails { email.message() != message }
}

spec fn may_precede(a: Header, b: Header) -> Bool {
  opaque
  later = b.sent else return true
  earlier = a.sent else return false
  if earlier.date.day_number() != later.date.day_number() {
    return earlier.date.day_number() < later.date.day_number()
  }

  first = earlier.clock else return true
  later.clock is some(second) and (first.hour, first.minute) <= (second.hour, second.minute)
}
