// Why an email is on the reading list, in words.
import ../mail/heading { words_in }
import ../mail/people { full_names }
import ./case { Case }
import ./facts { Fact }
import ./omissions { left_out }
import ./sources { Place }

const named_words = 6

// `unique` has the facts that no other listed email has.
pub fn reasons_for(case: Case, email: Size, unique: [Fact]) -> List<Text> {
  found = worth_telling(unique).flat_map(fact => explain(case, email, fact))
    + new_header_words(case, unique)
    + notable_quotations(case, email)
  if found.is_empty() {
    ["Has a quotation or a subject that nothing else on the list has"]
  } else {
    found
  }
}

// A phrase is a reason only if there's no other fact. Those who are left out are named last.
fn worth_telling(unique: [Fact]) -> List<Fact> {
  others = unique.filter(fact => fact is not :phrase(_))
  if others.is_empty() { return unique.list() }
  others.sorted_by(fact => fact is :pin(_, :recipient_left_out))
}

fn explain(case: Case, email: Size, fact: Fact) -> List<Text> {
  match fact {
    :pin(_, :altered) => ["Its words were changed in a later quotation"]
    :pin(_, :possibly_altered) => [
      "It may have been altered in a quotation in {quoting_labels(case, case.lookalikes[email])}",
    ]
    :pin(_, :recipient_left_out) => omission_reasons(case, email)
    :passage(message, _) if message == case.emails[email].message() => [
      "Its text is nowhere else on the list",
    ]
    :phrase(text) => [
      "Listed just for a set-aside phrase that no other listed email has: “{opening_of(text)}”",
    ]
    :file(name, _) | :listed_file(_, name) => ["Carries {name}"]
    :blind_copy(_, person) => ["Shows a blind copy to {person.short()}"]
    :remark(_, wording) => ["A header in it says “{wording}”"]

    // These have no sentence each. A header's words share one.
    :header_word(_, _) | :passage(_, _) | :mentioned_file(_, _) | :topic(_) => []
  }
}

fn quoting_labels(case: Case, messages: [Size]) -> Text {
  case.labels_of(messages.flat_map(it => case.messages[it].sources.places))
}

fn opening_of(phrase: Str) -> Text {
  words = phrase.words().list()
  "{words.first_items(named_words).join(" ")}{if words.size > named_words { "…" } else { "" }}"
}

// One for each group of people that's left out.
fn omission_reasons(case: Case, email: Size) -> List<Text> {
  original = case.emails[email]
  var quoters = Map<Text, List<Place>>()
  for place in case.messages[original.message()].sources.quotations() {
    people = left_out(original.header(), place.passage(case.emails).header.open_recipients())
    if not people.is_empty() { quoters.get_or_insert(full_names(people), []).push(place) }
  }

  quoters.map((names, places) => "A quotation in {case.labels_of(places)} leaves out {names}")
}

// All of a missing message's header is new, and it has a reason of its own.
fn new_header_words(case: Case, unique: [Fact]) -> List<Text> {
  var words = Set<Text>(), remarks = ""
  for fact in unique {
    if fact is :header_word(message, word) and not case.messages[message].is_reconstructed() {
      words.add(word)
    }

    if fact is :remark(_, wording) { remarks.add("{wording} ") }
  }

  // A remark's own reason has its words already.
  told = words_in(remarks)
  untold = words.keys().filter(word => not told.has(word))
  if untold.is_empty() { return [] }
  more = if untold.size > named_words { " and {untold.size - named_words} more" } else { "" }
  named = untold.first_items(named_words).join(", ")
  ["A quoted header has words that the list would lack: {named}{more}"]
}

// These are worth knowing of, even if other listed emails have them too.
fn notable_quotations(case: Case, email: Size) -> List<Text> {
  var found = List<Text>()
  for position, passage in case.emails[email].passages {
    sender = passage.header.sender.short()
    if case.messages[passage.message].is_reconstructed() {
      found.push_unique("Quotes a missing message from {sender}")
    }

    if case.is_misquoted(Place { email, position }) {
      found.push_unique("Quotes {sender} with different words")
    }
  }

  found
}
