// What to ask the other side for: the missing originals, and other signs that something is absent.
import ../mail/asides { remainder }
import ../mail/people { full_names, short_names }
import ./agreement { may_differ_by_zone, subjects_disagree }
import ./attachments { files_of }
import ./case { Case }
import ./messages { Message }
import ./separates { Separate, may_be_separate }
import ./sources { Place }
import ./threads { by_time }

// A message with fewer words than this, such as "Approved.", may well have been sent twice.
// Words that are set aside don't count.
const distinctive_words = 12

// If it asks for a separate message, `quotations` has those that gave rise to it.
pub data LooseEnd { message: Size, wanted: Text, quotations: List<Place> = [] }

pub fn loose_ends(case: Case) -> List<LooseEnd> {
  // A quotation whose subject disagrees with its message's always leads to an item.
  claim every _, message in case.messages {
    every place in message.sources.places {
      if place.is_quotation()
          and subjects_disagree(place.passage(case.emails).header, message.header) {
        any end in result { end.quotations.has(place) }
      }
    }
  }

  ends = by_time(case.messages).flat_map(number => {
    message = case.messages[number]
    found =
      unquoted_parent(case, message) + absent_files(case, message) + doubtful_times(case, message)
    found.map(wanted => LooseEnd { message: number, wanted })
  })

  ends + separates.find(case).map(separate => separate_message(case, separate))
}

fn separate_message(case: Case, separate: Separate) -> LooseEnd {
  quote = separate.fullest.passage(case.emails)
  header = quote.header
  var text = "Any separate message from {header.sender.short()}"
  if not header.recipients().is_empty() { text.add(" to {full_names(header.recipients())}") }
  text.add(", {header.when()}")
  if not header.subject.is_empty() { text.add(", “{header.subject}”") }
  text.add(". It is quoted that way in {case.labels_of(separate.places)}, ")
  text.add("and resembles {name_of(case, case.messages[quote.message])}.")
  LooseEnd { message: quote.message, wanted: text, quotations: separate.places }
}

fn unquoted_parent(case: Case, message: Message) -> List<Text> {
  is_reply = message.header.is_reply() or not message.header.in_reply_to.is_empty()
  if not is_reply or case.threads.link(message.number) is not none { return [] }
  ["The message that {name_of(case, message)} replies to but does not quote."]
}

fn absent_files(case: Case, message: Message) -> List<Text> {
  if message.is_reconstructed() { return [] }
  carried = message.sources.originals().flat_map(place => case.emails[place.email].attachments)
  files_of(case, message.number).filter(file => not carried.has(file)).map(file => {
    "The file {file.name}, which a quotation lists as attached to {name_of(case, message)}."
  })
}

// Matching puts a gap of whole hours down to time zones. If it was wrong, a message is missing.
fn doubtful_times(case: Case, message: Message) -> List<Text> {
  own = message.header.sent else return []
  basis = case.basis_of(message.number)
  is_distinctive = remainder(basis.text, basis.asides).words().list().size >= distinctive_words
  var found = Map<Int, Text>()
  for place in message.sources.quotations() {
    quoted = place.passage(case.emails).header.sent else continue
    if not may_differ_by_zone(own, quoted) or (is_distinctive and not case.is_misquoted(place)) {
      continue
    }

    // Its own item gives the time.
    if may_be_separate(case, message, place) { continue }
    found[quoted.minute()] =
      "Any separate message that {message.header.sender.short()} sent on {quoted.full()}. "
        + "{case.emails[place.email].label} quotes one with that time, which resembles {name_of(case, message)}."
  }

  found.values()
}

fn name_of(case: Case, message: Message) -> Text {
  label = case.emails[message.basis.email].label
  if not message.is_reconstructed() { return label }
  "{message.header.sender.short()}'s message (reconstructed from {label})"
}

pub fn draft_letter(case: Case) -> Text {
  originals = case.missing().map(number => describe(case, case.messages[number]))
  var text = "Counsel:\n\nThe emails that you produced quote or refer to the following, which we "
    + "do not find in your production. Please produce each in native form, with its attachments "
    + "and metadata, or identify it on your privilege log.\n"
  for i, item in originals + loose_ends(case).map(it => it.wanted) {
    text.add("\n{i + 1}. {item}\n")
  }

  text
}

fn describe(case: Case, message: Message) -> Text {
  header = message.header
  var text = "The email from {header.sender.short()}"
  if not header.to.is_empty() { text.add(" to {short_names(header.to)}") }
  text.add(", {header.when()}")
  if not header.subject.is_empty() { text.add(", “{header.subject}”") }
  if not header.attachments.is_empty() { text.add(", attaching {header.attachments.join(", ")}") }
  "{text}. Reconstructed from {case.labels_of(message.sources.quotations())}."
}
