// Picks the emails that need reading. The brief's first two rules are claims of `pick`.
import ../mail/email { Attachment, Email }
import ../mail/people { Person }
import ./cover

// Something that a reader must come across at least once.
pub type Fact =
  | passage(message: Size, wording: Text)
  | file(name: Text, digest: Text)
  // A name alone can't show that two files are the same, so each message's counts as its own.
  | listed_file(message: Size, name: Text)
  // A quotation's header may be the only trace of a file.
  | mentioned_file(message: Size, name: Text)
  | blind_copy(message: Size, person: Person)
  | topic(Text)
  // Only this email has these facts, so nothing can stand in for it.
  | altered_original(email: Size)
  | possibly_altered(email: Size)

// For each spelling of a message's blind recipient, the first spelling of the same person.
type BlindRecipients = Map<(Size, Person), Person>

// The result says, for each email, whether it's on the reading list. `lookalikes` has the
// reconstructed messages that may be each email.
pub fn pick(emails: [Email], lookalikes: [List<Size>]) -> List<Bool> {
  require lookalikes.size == emails.size
  claim has_every_passage(emails, result)
  claim has_every_attachment(emails, result)
  claim has_every_altered_original(emails, result)
  claim every e in 0..emails.size { result[e] or lookalikes[e].is_empty() }

  // Each email on the list has a fact that no other one there has.
  claim every e in 0..emails.size {
    if result[e] { cover.is_needed(facts_of(emails, lookalikes), result, e) }
  }

  facts = facts_of(emails, lookalikes)
  listed = cover.choose(facts)
  proof covers_attachments(emails, facts, listed)
  listed
}

// On its own, this part of what `pick` claims is quick to prove.
proof fn covers_attachments(emails: [Email], facts: [List<Fact>], listed: [Bool]) {
  require facts.size == emails.size
    and listed.size == emails.size
    and cover.is_covered(facts, listed)
  require every e in 0..emails.size { describes(facts[e], emails[e], e) }
  claim has_every_attachment(emails, listed)
}

// Every passage is on the list, word for word and as part of the same message.
pub spec fn has_every_passage(emails: [Email], listed: [Bool]) -> Bool {
  listed.size == emails.size and every e in 0..emails.size {
    every passage in emails[e].passages {
      any k in 0..emails.size {
        listed[k] and says(emails[k], passage.message, passage.wording)
      }
    }
  }
}

// Every attachment is on the list. One that's known only by name is there with its own message.
pub spec fn has_every_attachment(emails: [Email], listed: [Bool]) -> Bool {
  listed.size == emails.size and every e in 0..emails.size {
    every file in emails[e].attachments {
      any k in 0..emails.size {
        listed[k]
          and emails[k].attachments.has(file)
          and (file.digest is not none or emails[k].message() == emails[e].message())
      }
    }
  }
}

// An email whose words appear differently anywhere is never skipped.
pub spec fn has_every_altered_original(emails: [Email], listed: [Bool]) -> Bool {
  listed.size == emails.size and every e in 0..emails.size {
    if is_altered(emails, emails[e]) { listed[e] }
  }
}

spec fn says(email: Email, message: Size, wording: Text) -> Bool {
  any passage in email.passages { passage.message == message and passage.wording == wording }
}

pub spec fn is_altered(emails: [Email], original: Email) -> Bool {
  any email in emails {
    any quote in email.passages {
      quote.message == original.message() and quote.wording != original.passages[0].wording
    }
  }
}

// The facts in each email.
pub fn facts_of(emails: [Email], lookalikes: [List<Size>]) -> List<List<Fact>> {
  require lookalikes.size == emails.size
  claim result.size == emails.size
  claim every e in 0..emails.size { describes(result[e], emails[e], e) }
  claim every e in 0..emails.size {
    if is_altered(emails, emails[e]) { result[e].has(:altered_original(e)) }
  }

  claim every e in 0..emails.size {
    result[e].has(:possibly_altered(e)) == not lookalikes[e].is_empty()
  }

  disputed = disputed_messages(emails)
  blind = blind_recipients(emails)
  List.filled_by(emails.size, e => {
    facts_in(emails[e], e, disputed.has(emails[e].message()), not lookalikes[e].is_empty(), blind)
  })
}

// The facts have all of the email's passages and attachments, and nothing that the email lacks.
spec fn describes(facts: [Fact], email: Email, position: Int) -> Bool {
  (every passage in email.passages { facts.has(:passage(passage.message, passage.wording)) })
    and (every file in email.attachments { facts.has(file_fact(email.message(), file)) })
    and (every fact in facts { is_true_of(fact, email, position) })
}

spec fn is_true_of(fact: Fact, email: Email, position: Int) -> Bool {
  match fact {
    :passage(message, wording) => says(email, message, wording)
    :file(name, digest) => email.attachments.has(Attachment { name, digest })
    :listed_file(message, name) =>
      message == email.message() and email.attachments.has(Attachment { name })
    :altered_original(original) | :possibly_altered(original) => original == position
    :mentioned_file(_, _) | :blind_copy(_, _) | :topic(_) => true
  }
}

fn facts_in(
  email: Email,
  position: Size,
  is_disputed: Bool,
  has_lookalike: Bool,
  blind: BlindRecipients,
) -> List<Fact> {
  claim describes(result, email, position)
  claim if is_disputed { result.has(:altered_original(position)) }
  claim result.has(:possibly_altered(position)) == has_lookalike

  pin: List<Fact> = if is_disputed { [:altered_original(position)] } else { [] }
  doubt: List<Fact> = if has_lookalike { [:possibly_altered(position)] } else { [] }
  pin
    + doubt
    + email.passages.map(it => Fact.passage(it.message, it.wording))
    + email.attachments.map(file => file_fact(email.message(), file))
    + header_facts(email, blind)
}

fn header_facts(email: Email, blind: BlindRecipients) -> List<Fact> {
  claim every fact in result {
    fact is :mentioned_file(_, _) | :blind_copy(_, _) | :topic(_)
  }

  var facts = List<Fact>()
  for position, passage in email.passages {
    topic = passage.header.topic()
    if not topic.is_empty() { facts.push(:topic(topic)) }
    for person in passage.header.bcc {
      facts.push(:blind_copy(passage.message, blind[(passage.message, person)]))
    }

    if position == 0 { continue }
    for name in passage.header.attachments { facts.push(:mentioned_file(passage.message, name)) }
  }

  facts
}

fn blind_recipients(emails: [Email]) -> BlindRecipients {
  var firsts = Map<(Size, Person), Person>(), by_message = Map<Size, List<List<Person>>>()
  for email in emails {
    for passage in email.passages {
      if passage.header.bcc.is_empty() { continue }
      edit people = by_message.get_or_insert(passage.message, [])
      in_earlier_headers = people.size
      for person in passage.header.bcc {
        if firsts.has((passage.message, person)) { continue }
        at = people[..in_earlier_headers].find_where(it => person.fits(it)) else people.size
        if at == people.size { people.push([]) }
        people[at].push(person)
        firsts[(passage.message, person)] = people[at][0]
      }
    }
  }

  firsts
}

fn file_fact(message: Size, file: Attachment) -> Fact {
  if file.digest is some(digest) {
    :file(file.name, digest)
  } else {
    :listed_file(message, file.name)
  }
}

// The messages that appear in more than one wording.
fn disputed_messages(emails: [Email]) -> Set<Size> {
  claim every email in emails {
    if is_altered(emails, email) { result.has(email.message()) }
  }

  passages = emails.flat_map(email => email.passages)
  one_wording = Map.of(passages, it => (it.message, it.wording))
  Set.of(passages.filter(it => one_wording.get(it.message) != it.wording).map(it => it.message))
}
