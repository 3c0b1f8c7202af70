// The reading list in order, with why each email is on it, or what stands in for one that isn't.
import ../mail/heading { words_in }
import ../mail/people { full_names }
import ./case { Case }
import ./cover
import ./facts { Fact }
import ./omissions { left_out }
import ./sources { Place }
import ./spreadsheets { sheet_of }

const named_words = 6

const column_titles: List<Text> = [
  "Email", "Sent", "From", "Subject", "Verdict", "Why", "Set aside",
]

// `has_boilerplate` says whether a switch touches a skipped email, or one that stands in for it.
pub type Verdict = read(reasons: List<Text>) | skip(covered_by: List<Size>, has_boilerplate: Bool)

// The emails to read, one conversation after another.
pub fn reading_list(case: Case) -> List<Int> {
  claim every email in 0..case.emails.size { result.has(email) == case.is_listed[email] }

  var rank = Map<Size, Int>()
  for i, conversation in case.conversations {
    for message in conversation.members { rank[message] = i }
  }

  listed = List.filled_by(case.emails.size, email => email).filter(email => case.is_listed[email])
  listed.sorted_by(email => rank[case.emails[email].message()])
}

// One for each email. The emails that stand in for a skipped one are on the list, and have all of
// it.
pub fn verdicts_of(case: Case) -> List<Verdict> {
  claim result.size == case.emails.size
  claim every e in 0..result.size { (result[e] is :read(_)) == case.is_listed[e] }
  claim every e in 0..result.size {
    if result[e] is :skip(others, has_boilerplate) {
      stand_in_for(others, case.facts[e], case.facts, case.is_listed)
        and has_boilerplate == is_any_touched(case, e, others)
    }
  }

  readers = readers_of(case.facts, case.is_listed)
  List.filled_by(case.emails.size, email => verdict_of(case, email, readers))
}

fn verdict_of(case: Case, email: Size, readers: Map<Fact, List<Size>>) -> Verdict {
  proved require email < case.facts.size and are_readers(readers, case.facts, case.is_listed)
  claim (result is :read(_)) == case.is_listed[email]
  claim if result is :skip(others, has_boilerplate) {
    stand_in_for(others, case.facts[email], case.facts, case.is_listed)
      and has_boilerplate == is_any_touched(case, email, others)
  }

  if not case.is_listed[email] {
    others = stand_ins(email, case.facts, case.is_listed, readers)
    is_touched = case.emails[email].is_touched() or others.any(it => case.emails[it].is_touched())
    return :skip(others, is_touched)
  }

  unique = case.facts[email].filter(fact => readers[fact].all(reader => reader == email))
  :read(reasons(case, email, unique))
}

spec fn is_any_touched(case: Case, email: Int, others: [Size]) -> Bool {
  any k in 0..case.emails.size {
    (k == email or others.has(k)) and any it in case.emails[k].passages { it.asides.size > 0 }
  }
}

spec fn stand_in_for(others: [Size], own: [Fact], facts: [List<Fact>], listed: [Bool]) -> Bool {
  opaque
  (every k in others { k < facts.size and listed.get(k) == true }) and every fact in own {
    any k in others { k < facts.size and facts[k].has(fact) }
  }
}

spec fn are_readers(readers: Map<Fact, List<Size>>, facts: [List<Fact>], listed: [Bool]) -> Bool {
  opaque
  every fact, found in readers {
    every k in found {
      k < facts.size and listed.get(k) == true and facts[k].has(fact)
    }
  }
}

// The emails on the list that have each fact.
fn readers_of(facts: [List<Fact>], listed: [Bool]) -> Map<Fact, List<Size>> {
  claim are_readers(result, facts, listed)

  var readers = cover.index(facts)
  for _, edit holders in readers { holders.retain(email => listed[email]) }

  readers
}

// A single email that has all of the facts, or else several that have them between them.
fn stand_ins(
  email: Size,
  facts: [List<Fact>],
  listed: [Bool],
  readers: Map<Fact, List<Size>>,
) -> List<Size> {
  proved require email < facts.size and are_readers(readers, facts, listed)
  claim stand_in_for(result, facts[email], facts, listed)

  own = facts[email]
  candidates = readers[own[0]]
  if candidates.first_where(it => own.all(fact => readers[fact].has(it))) is some(one) {
    return [one]
  }

  Set.of(own.map(fact => readers[fact][0])).keys().sorted()
}

fn reasons(case: Case, email: Size, unique: [Fact]) -> List<Text> {
  var found = unique.filter_map(fact => explain(case, fact, case.emails[email].message()))
  if unique.has(:pin(email, :recipient_left_out)) { found += omission_reasons(case, email) }
  if unique.all(fact => fact is :phrase(_)) { found += unique.filter_map(phrase_reason) }
  if words_reason(case, unique) is some(reason) { found.push(reason) }
  for position, passage in case.emails[email].passages {
    sender = passage.header.sender.short()
    if case.messages[passage.message].is_reconstructed() {
      found.push_unique("Quotes a missing message from {sender}")
    }

    if case.is_misquoted(Place { email, position }) {
      found.push_unique("Quotes {sender} with different words")
    }
  }

  if found.is_empty() {
    ["Has a quotation or a subject that nothing else on the list has"]
  } else {
    found
  }
}

fn phrase_reason(fact: Fact) -> Text? {
  :phrase(text) = fact else return none
  "Listed just for a set-aside phrase that no other listed email has: “{opening_of(text)}”"
}

fn opening_of(phrase: Str) -> Text {
  words = phrase.words().list()
  "{words.first_items(named_words).join(" ")}{if words.size > named_words { "…" } else { "" }}"
}

// One for each group of people that's left out.
fn omission_reasons(case: Case, email: Size) -> List<Text> {
  original = case.emails[email]
  var quoters = Map<Text, List<Place>>()
  for place in case.messages[original.message()].sources.quotations() {
    people = left_out(original.header(), place.passage(case.emails).header.open_recipients())
    if not people.is_empty() { quoters.get_or_insert(full_names(people), []).push(place) }
  }

  quoters.map((names, places) => "A quotation in {case.labels_of(places)} leaves out {names}")
}

// All of a missing message's header is new, and it has a reason of its own.
fn words_reason(case: Case, unique: [Fact]) -> Text? {
  var words = Set<Text>(), remarks = ""
  for fact in unique {
    if fact is :header_word(message, word) and not case.messages[message].is_reconstructed() {
      words.add(word)
    }

    if fact is :remark(_, wording) { remarks.add("{wording} ") }
  }

  // A remark's own reason has its words already.
  told = words_in(remarks)
  untold = words.keys().filter(word => not told.has(word))
  if untold.is_empty() { return none }
  more = if untold.size > named_words { " and {untold.size - named_words} more" } else { "" }
  "A quoted header has words that the list would lack: {untold.first_items(named_words).join(", ")}{more}"
}

fn explain(case: Case, fact: Fact, own_message: Size) -> Text? {
  match fact {
    :pin(_, :altered) => "Its words were changed in a later quotation"
    :pin(email, :possibly_altered) =>
      "It may have been altered in a quotation in {quoting_labels(case, case.lookalikes[email])}"
    :passage(message, _) if message == own_message => "Its text is nowhere else on the list"
    :file(name, _) | :listed_file(_, name) => "Carries {name}"
    :blind_copy(_, person) => "Shows a blind copy to {person.short()}"
    :remark(_, wording) => "A header in it says “{wording}”"
    else => none
  }
}

fn quoting_labels(case: Case, messages: [Size]) -> Text {
  case.labels_of(messages.flat_map(it => case.messages[it].sources.places))
}

// A spreadsheet that accounts for every email: first those to read, and then the rest. It has its
// last column only while a switch is on.
pub fn spreadsheet(case: Case, has_switches: Bool = false) -> Text {
  verdicts = verdicts_of(case)
  columns = column_titles.size - if has_switches { 0 } else { 1 }
  rows = (reading_list(case) + skipped(case)).map(email => {
    header = case.emails[email].header()
    verdict = verdicts[email]
    switches = case.emails[email].switches().sorted_by(it => it.order())
    [
      case.emails[email].label,
      header.when(),
      header.from_line(),
      header.subject,
      verdict.word(),
      verdict.why(case),
      switches.map(it => it.title()).join("; "),
    ][..columns].list()
  })

  sheet_of(column_titles[..columns], rows)
}

pub fn skipped(case: Case) -> List<Int> {
  claim every email in 0..case.emails.size { result.has(email) != case.is_listed[email] }

  List.filled_by(case.emails.size, email => email).filter(email => not case.is_listed[email])
}

pub fn Verdict.word(self) -> Text {
  if self is :read(_) { "To read" } else { "Skip" }
}

pub fn Verdict.why(self, case: Case) -> Text {
  match self {
    :read(found) => found.join("; ")
    :skip(others, has_boilerplate) => {
      labels = others.map(it => case.emails[it].label).join(" and ")
      "All of it is in {labels}{if has_boilerplate { ", apart from boilerplate" } else { "" }}"
    }
  }
}
