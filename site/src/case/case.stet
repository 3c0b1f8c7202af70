// All that's worked out from a pile of email.
import ../mail/asides { Switch, remainder }
import ../mail/boilerplate { Boilerplate }
import ../mail/document { Document }
import ../mail/email { Email, Passage, wordings_hide_nothing }
import ../mail/people { Person, is_named_in }
import ../mail/placement
import ../mail/wording { ink }
import ./facts { Fact, are_facts_of, facts_of }
import ./lookalikes
import ./matching
import ./messages { Message, has_its_variants, is_faithful, rebuild }
import ./omissions
import ./pins { is_altered }
import ./reading
import ./threads { Conversation, Threads, by_time }
import ./sources { Place, is_in }

part proofs/case

// These claims are the rules in README.md. The page draws only from a Case, and nothing can make
// one that breaks them.
pub type Case {
  pub readonly emails: List<Email>,
  pub readonly is_listed: List<Bool>,
  pub readonly messages: Map<Size, Message>,
  // For each email, the reconstructed messages that may be it.
  pub readonly lookalikes: List<List<Size>>,
  pub readonly facts: List<List<Fact>>,
  pub readonly threads: Threads,
  pub readonly conversations: List<Conversation>,
}
  claim reading.has_every_passage(@emails, @is_listed)
  claim reading.has_every_attachment(@emails, @is_listed)
  claim reading.has_every_phrase(@emails, @is_listed)
  claim reading.has_every_fact(@emails, @is_listed)
  claim reading.has_none_spare(@emails, @lookalikes, @is_listed)
  claim reading.has_every_altered_original(@emails, @is_listed)
  claim reading.has_every_lookalike(@lookalikes, @is_listed)
  claim reading.has_every_omission(@emails, @is_listed)
  claim are_facts_of(@facts, @emails, @lookalikes)
  claim lookalikes.are_lookalikes(@lookalikes, @emails, @messages)
  claim matching.keeps_senders_apart(@emails)
  claim every email in @emails {
    every passage in email.passages { @messages.has(passage.message) }
  }
  claim every number, message in @messages { is_faithful(message, number, @emails) }
  claim every _, message in @messages { has_its_variants(message, @emails) }

// The emails are sorted first, so that the order in which they were added makes no difference.
pub fn Case.new(pile: [Email]) -> Case {
  claim result.emails.size == pile.size
  claim every given in pile {
    any email in result.emails { matching.is_same_email(email, given) }
  }

  claim every email in result.emails {
    any given in pile { matching.is_same_email(email, given) }
  }

  var emails = pile.sorted_by(email => (email.header().order(), email.label[..], email.id[..]))
  matching.identify(edit emails)
  found = rebuild(emails)
  links = Threads(emails, found)
  alike = lookalikes.find(emails, found)
  held = facts_of(emails, alike)
  Case {
    is_listed: reading.pick(emails, alike, held),
    facts: held,
    lookalikes: alike,
    conversations: links.conversations(found),
    emails,
    messages: found,
    threads: links,
  }
}

// The case of these documents, which are given by their ids, with these switches on.
pub fn Case.of(documents: Map<Text, Document>, on: [Switch] = []) -> Case {
  claim result.emails.size == documents.size
  claim every id, document in documents {
    any email in result.emails { email.id == id and document.is_whole_in(email) }
  }

  // Only a switch that's on sets anything aside. With none on, the whole text is compared.
  claim every email in result.emails {
    every passage in email.passages {
      every aside in passage.asides { on.has(aside.switch) }
    }
  }

  claim if on.is_empty() {
    every email in result.emails {
      every passage in email.passages { passage.asides.is_empty() }
    }
  }

  boilerplate = Boilerplate(on)
  pile = documents.map((id, document) => document.read(id, boilerplate: boilerplate))
  case = Case(pile)

  prove every given in pile {
    every email in case.emails {
      every _, document in documents {
        if matching.is_same_email(email, given) and document.is_whole_in(given) {
          email.id == given.id and document.is_whole_in(email)
        }
      }
    }
  } by {
    stays_whole(document, given, email)
  }

  prove every email in case.emails {
    every it in email.passages { it.asides.is_empty() or on.has(it.asides[0].switch) }
  }

  case
}

// The messages whose originals weren't handed over, the earliest first.
pub fn Case.missing(self) -> List<Size> {
  claim every number, message in @messages { result.has(number) == message.is_reconstructed() }

  by_time(@messages).filter(number => @messages[number].is_reconstructed())
}

// The messages that appear in more than one wording, the earliest first.
pub fn Case.altered(self) -> List<Size> {
  claim every number, message in @messages { result.has(number) == message.is_altered() }

  by_time(@messages).filter(number => @messages[number].is_altered())
}

// The emails' messages that a reconstructed one may be, or the other way around.
pub fn Case.lookalikes_of(self, message: Size) -> List<Size> {
  var others = Set<Size>()
  for e, email in @emails {
    if email.message() == message { others.extend(@lookalikes[e]) }
    if @lookalikes[e].has(message) { others.add(email.message()) }
  }

  others.keys()
}

// The emails that have these places, each named once.
pub fn Case.labels_of(self, places: [Place]) -> Text {
  Set.of(places.map(it => it.email).sorted()).map(email => @emails[email].label).join(", ")
}

// The passage that a message's text comes from.
pub fn Case.basis_of(self, message: Size) -> read Passage {
  @messages[message].basis.passage(@emails)
}

pub fn Case.conversation_of(self, message: Size) -> read Conversation {
  @conversations.first_where(it => it.members.has(message)) else panic("every message has a root")
}

// A name for a message that, unlike its number, still finds it after more emails have been added.
pub fn Case.bookmark(self, message: Size) -> Text {
  basis = @messages[message].basis
  "{@emails[basis.email].id}.{basis.position}"
}

pub fn Case.find(self, bookmark: Str) -> Size? {
  (id, position) = bookmark.cut_last('.')
  email = try @emails.first_where(it => it.id == id)
  email.passages.get(try position?.to_int())?.message
}

pub fn Case.starting_point(self) -> Size? {
  @missing().first() else try @conversations.first()?.root
}

// Whether the words at this place differ from the message's own.
pub fn Case.is_misquoted(self, place: Place) -> Bool {
  require place.email < @emails.size and place.position < @emails[place.email].passages.size
  spec quoted = place.passage(@emails)
  claim result == (quoted.wording != @messages[quoted.message].basis.passage(@emails).wording)

  message = @messages[place.passage(@emails).message]
  proof is_variant_if_different(message, place, @emails)
  message.variants.any(variant => variant.places.has(place))
}

// An email has the Altered mark just when its words appear differently somewhere, and one that has
// the mark is never skipped.
pub proof fn marks_what_was_altered(case: Case, e: Int) {
  require 0 <= e < case.emails.size

  spec email = case.emails[e]
  spec message = case.messages[email.message()]
  claim message.is_altered() == is_altered(case.emails, email)
  claim if message.is_altered() { case.is_listed[e] }

  is_marked_if_altered(message, case.emails, e)
}

// If an email is skipped, each quotation of it has the same characters outside what's set aside.
pub proof fn hides_no_change(case: Case, e: Int, quoter: Int, position: Int) {
  require 0 <= e < case.emails.size and not case.is_listed[e]
  require 0 <= quoter < case.emails.size and 0 <= position < case.emails[quoter].passages.size

  spec own = case.emails[e].passages[0]
  spec quote = case.emails[quoter].passages[position]

  require quote.message == own.message

  claim ink(remainder(quote.text, quote.asides)) == ink(remainder(own.text, own.asides))

  wordings_hide_nothing(quote, own)
}

// If an email is skipped, nobody in its To or Cc is lacking from a quotation that gives either.
pub proof fn hides_no_recipient(
  case: Case,
  e: Int,
  quoter: Int,
  position: Int,
  given: List<Person>,
) {
  require 0 <= e < case.emails.size and not case.is_listed[e]
  require 0 <= quoter < case.emails.size and 0 < position < case.emails[quoter].passages.size

  spec own = case.emails[e].header()
  spec quote = case.emails[quoter].passages[position]

  require quote.message == case.emails[e].message()
  require given == quote.header.open_recipients() and given.size > 0

  claim if omissions.left_out(own, given) returns _ {
    every person in own.open_recipients() { is_named_in(given, person) }
  }

  prove omissions.is_quoted_with(case.emails, quote.message, given)
  prove not omissions.loses_someone(case.emails, case.emails[e])
}
