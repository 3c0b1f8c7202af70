// The facts in each email, which between them the emails on the reading list have to hold.
import ../mail/email { Attachment, Email, Passage }
import ../mail/heading { remarks_in, words_in }
import ../mail/people { Person }
import ./pins { Pin, has_pin, pins_of }

// Something that a reader must come across at least once.
pub type Fact =
  | passage(message: Size, wording: Text)
  // A phrase that's set aside. It has to be read once, in any message.
  | phrase(Text)
  | file(name: Text, digest: Text)
  // A name alone can't show that two files are the same, so each message's counts as its own.
  | listed_file(message: Size, name: Text)
  // A quotation's header may be the only trace of a file.
  | mentioned_file(message: Size, name: Text)
  | blind_copy(message: Size, person: Person)
  | topic(Text)
  | remark(message: Size, wording: Text)
  // One word of a quotation's header. Mail programs differ too much for whole lines to be compared.
  | header_word(message: Size, word: Text)
  // Only this email has such a fact, so nothing can stand in for it.
  | pin(email: Size, pin: Pin)

// For each spelling of a message's blind recipient, the first spelling of the same person.
pub type BlindRecipients = Map<(Size, Person), Person>

// The words in the headers of each message's originals.
type OwnWords = Map<Size, Set<Text>>

// Whether a reader of this email comes across the fact.
pub spec fn shows(email: Email, fact: Fact) -> Bool {
  opaque
  match fact {
    :passage(message, wording) => says(email, message, wording)
    :phrase(text) => has_phrase(email, text)
    :file(name, digest) => email.attachments.has(Attachment { name, digest })
    :listed_file(message, name) =>
      message == email.message() and email.attachments.has(Attachment { name })
    :pin(_, _) => false
    else => any position in 0..email.passages.size {
      header_shows(email.passages[position], position, fact)
    }
  }
}

spec fn header_shows(passage: Passage, position: Int, fact: Fact) -> Bool {
  match fact {
    :mentioned_file(message, name) =>
      message == passage.message and position > 0 and passage.header.attachments.has(name)
    :blind_copy(message, person) => message == passage.message and passage.header.bcc.has(person)
    :topic(topic) => topic == passage.header.topic() and not topic.is_empty()
    :remark(message, wording) =>
      message == passage.message and remarks_in(passage.heading, position > 0).has(wording)
    :header_word(message, word) =>
      message == passage.message and position > 0 and words_in(passage.heading).has(word)
    else => false
  }
}

pub spec fn says(email: Email, message: Size, wording: Text) -> Bool {
  any passage in email.passages { passage.message == message and passage.wording == wording }
}

pub spec fn has_phrase(email: Email, text: Text) -> Bool {
  any passage in email.passages {
    any aside in passage.asides { aside.switch == :phrase(text) }
  }
}

// A quotation's header says nothing new by repeating a word from the header of its original.
pub spec fn is_repeated(fact: Fact, emails: [Email]) -> Bool {
  opaque
  fact is :header_word(message, word) and any email in emails {
    email.message() == message and words_in(email.passages[0].heading).has(word)
  }
}

pub spec fn is_news_in(email: Email, fact: Fact, emails: [Email]) -> Bool {
  shows(email, fact) and not is_repeated(fact, emails)
}

pub fn facts_of(emails: [Email], lookalikes: [List<Size>]) -> List<List<Fact>> {
  require lookalikes.size == emails.size
  claim are_facts_of(result, emails, lookalikes)

  pinned = pins_of(emails, lookalikes)
  blind = blind_recipients(emails)
  own_words = own_header_words(emails)
  found = List.filled_by(emails.size, e => facts_in(emails, e, pinned[e], blind, own_words))
  prove are_facts_by(found, emails, lookalikes, blind)
  found
}

// Which spellings are of one blind recipient is a judgment, and the rules hold whatever it is.
pub spec fn are_facts_of(facts: [List<Fact>], emails: [Email], lookalikes: [List<Size>]) -> Bool {
  facts.size == emails.size
    and lookalikes.size == emails.size
    and any blind: BlindRecipients { are_facts_by(facts, emails, lookalikes, blind) }
}

pub spec fn are_facts_by(
  facts: [List<Fact>],
  emails: [Email],
  lookalikes: [List<Size>],
  blind: BlindRecipients,
) -> Bool {
  facts.size == emails.size and lookalikes.size == emails.size and every e in 0..emails.size {
    describes(facts[e], e, emails, blind) and every pin: Pin {
      facts[e].has(:pin(e, pin)) == has_pin(emails[e], pin, emails, lookalikes[e])
    }
  }
}

// The facts have all that's new in the email, and nothing else but its own pins.
pub spec fn describes(facts: [Fact], e: Size, emails: [Email], blind: BlindRecipients) -> Bool {
  opaque
  e < emails.size
    and (every shown: Fact {
      if is_news_in(emails[e], shown, emails) { facts.has(respelled(shown, blind)) }
    })
    and every fact in facts {
      is_pin(fact, e) or any shown: Fact {
        is_news_in(emails[e], shown, emails) and fact == respelled(shown, blind)
      }
    }
}

spec fn is_pin(fact: Fact, e: Size) -> Bool { fact is :pin(email, _) and email == e }

pub spec fn respelled(fact: Fact, blind: BlindRecipients) -> Fact {
  :blind_copy(message, person) = fact else return fact
  :blind_copy(message, blind.get((message, person)) else person)
}

fn facts_in(
  emails: [Email],
  e: Size,
  pinned: [Pin],
  blind: BlindRecipients,
  own_words: OwnWords,
) -> List<Fact> {
  proved require every fact: Fact { repeats(fact, own_words) == is_repeated(fact, emails) }
  claim describes(result, e, emails, blind)
  claim every pin: Pin { result.has(:pin(e, pin)) == pinned.has(pin) }

  news = shown_by(emails[e]).filter(fact => not repeats(fact, own_words))
  prove every fact: Fact { news.has(fact) == is_news_in(emails[e], fact, emails) }
  pinned.map(pin => Fact.pin(e, pin)) + news.map(fact => respell(fact, blind))
}

fn respell(take fact: Fact, blind: BlindRecipients) -> Fact {
  claim result == respelled(old fact, blind)

  :blind_copy(message, person) = fact else return fact
  :blind_copy(message, blind[(message, person)])
}

fn shown_by(email: Email) -> List<Fact> {
  claim every fact: Fact { result.has(fact) == shows(email, fact) }

  email.passages.map(it => Fact.passage(it.message, it.wording))
    + email.attachments.map(file => file_fact(email.message(), file))
    + header_facts(email)
    + phrase_facts(email)
}

fn phrase_facts(email: Email) -> List<Fact> {
  claim every fact: Fact {
    result.has(fact) == (fact is :phrase(text) and has_phrase(email, text))
  }

  email.switches()
    .filter_map(it => if it is :phrase(text) { some(Fact.phrase(text)) } else { none })
}

fn header_facts(email: Email) -> List<Fact> {
  claim every fact: Fact {
    result.has(fact) == any position in 0..email.passages.size {
      header_shows(email.passages[position], position, fact)
    }
  }

  var facts = List<Fact>()
  for position, passage in email.passages { facts.append(facts_in_header(passage, position)) }

  facts
}

fn facts_in_header(passage: Passage, position: Int) -> List<Fact> {
  claim every fact: Fact { result.has(fact) == header_shows(passage, position, fact) }

  (header, message) = (passage.header, passage.message)
  topic = header.topic()
  var facts: List<Fact> = if topic.is_empty() { [] } else { [:topic(topic)] }
  facts += header.bcc.map(person => Fact.blind_copy(message, person))
  facts += remarks_in(passage.heading, position > 0).map(it => Fact.remark(message, it))
  if position > 0 {
    facts += header.attachments.map(name => Fact.mentioned_file(message, name))
    facts += words_in(passage.heading).map(word => Fact.header_word(message, word))
  }

  facts
}

fn own_header_words(emails: [Email]) -> OwnWords {
  claim every fact: Fact { repeats(fact, result) == is_repeated(fact, emails) }

  var found = Map<Size, Set<Text>>()
  for at, email in emails {
    invariant every fact: Fact { repeats(fact, found) == is_repeated(fact, emails[..at]) }

    found.get_or_insert(email.message(), Set()).extend(words_in(email.passages[0].heading))
  }

  found
}

fn repeats(fact: Fact, own_words: OwnWords) -> Bool {
  fact is :header_word(message, word) and own_words.get(message) is some(words) and words.has(word)
}

fn blind_recipients(emails: [Email]) -> BlindRecipients {
  var firsts = Map<(Size, Person), Person>(), by_message = Map<Size, List<List<Person>>>()
  for email in emails {
    for passage in email.passages {
      if passage.header.bcc.is_empty() { continue }
      edit people = by_message.get_or_insert(passage.message, [])
      in_earlier_headers = people.size
      for person in passage.header.bcc {
        if firsts.has((passage.message, person)) { continue }
        at = people[..in_earlier_headers].find_where(it => person.fits(it)) else people.size
        if at == people.size { people.push([]) }
        people[at].push(person)
        firsts[(passage.message, person)] = people[at][0]
      }
    }
  }

  firsts
}

pub fn file_fact(message: Size, file: Attachment) -> Fact {
  if file.digest is some(digest) {
    :file(file.name, digest)
  } else {
    :listed_file(message, file.name)
  }
}
