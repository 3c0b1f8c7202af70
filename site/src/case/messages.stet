// Each message that was sent, put together from its original or from its quotations.
import ../mail/email { Email }
import ../mail/header { Header }
import ./sources { Place, Sources, are_sources_of, gather, is_in }

// A wording that differs from the message's own, and the quotations that have it.
pub data Variant { wording: Text, places: List<Place> }

pub data Message {
  number: Size,
  sources: Sources,
  // Where the text comes from.
  basis: Place,
  header: Header,
  text: Text,
  variants: List<Variant>,
}

pub fn Message.is_reconstructed(self) -> Bool { @sources.is_reconstructed() }

pub fn Message.is_altered(self) -> Bool { not @variants.is_empty() }

pub fn rebuild(emails: [Email]) -> Map<Size, Message> {
  claim every email in emails {
    every passage in email.passages { result.has(passage.message) }
  }

  claim every number, message in result { is_faithful(message, number, emails) }
  claim every _, message in result { has_its_variants(message, emails) }

  var messages = Map<Size, Message>()
  for number, found in gather(emails) { messages[number] = assemble(number, found, emails) }

  messages
}

// A message counts as reconstructed just when no email is its original. Either way it points to
// every place where it appears, and its text is the text at one of them: an original, if it has
// one.
pub spec fn is_faithful(message: Message, number: Size, emails: [Email]) -> Bool {
  message.number == number
    and message.is_reconstructed() == (every email in emails { email.message() != number })
    and are_sources_of(message.sources.places, number, emails)
    and message.sources.places.has(message.basis)
    and message.basis.is_quotation() == message.is_reconstructed()
    and message.text == message.basis.passage(emails).text
}

pub spec fn has_its_variants(message: Message, emails: [Email]) -> Bool {
  own = message.basis.passage(emails).wording
  are_variants(message.variants, message.sources.places, own, emails)
}

// Each place whose wording isn't `own` is under the one variant that has its wording, and a variant
// has nothing else.
pub spec fn are_variants(variants: [Variant], places: [Place], own: Text, emails: [Email]) -> Bool {
  opaque
  (every place in places {
    place.passage(emails).wording == own or any variant in variants { variant.places.has(place) }
  })
    and (every variant in variants {
      variant.wording != own and variant.places.size > 0 and every place in variant.places {
        places.has(place) and place.passage(emails).wording == variant.wording
      }
    })
    and every later in 0..variants.size {
      every earlier in 0..later { variants[earlier].wording != variants[later].wording }
    }
}

fn assemble(number: Size, found: Sources, emails: [Email]) -> Message {
  proved require are_sources_of(found.places, number, emails)
  claim is_faithful(result, number, emails)
  claim has_its_variants(result, emails)

  basis = found.basis()
  own = basis.passage(emails)
  Message {
    number,
    sources: found,
    basis,
    header: if basis.is_quotation() {
      pooled_header(basis, found, emails)
    } else {
      merged_header(own.header, found, emails)
    },
    text: own.text,
    variants: variants_among(found.places, own.wording, emails),
  }
}

fn variants_among(places: [Place], own: Text, emails: [Email]) -> List<Variant> {
  proved require every place in places { is_in(place, emails) }
  claim are_variants(result, places, own, emails)

  var by_wording = Map<Text, List<Place>>()
  for place in places {
    wording = place.passage(emails).wording
    if wording != own { by_wording.get_or_insert(wording, []).push(place) }
  }

  by_wording.map((wording, found) => Variant { wording, places: found })
}

// Some quotations give only a sender and a time, so what one lacks is taken from the others.
fn pooled_header(basis: Place, found: Sources, emails: [Email]) -> Header {
  var header = basis.passage(emails).header
  for place in found.places {
    other = place.passage(emails).header
    if not header.sender.is_known() { header.sender = other.sender }
    pool_byline(edit header, other)
    if other.time_exactness() > header.time_exactness() { header.sent = other.sent }
    if header.subject.is_empty() { header.subject = other.subject }
    if header.recipients().is_empty() {
      (header.to, header.cc, header.bcc) = (other.to, other.cc, other.bcc)
    }

    for name in other.attachments { header.attachments.push_unique(name) }
  }

  header
}

// Only the sender's copy of an email has all of its blind copies, and a paste seldom has its ids.
fn merged_header(take header: Header, found: Sources, emails: [Email]) -> Header {
  for place in found.originals() {
    other = place.passage(emails).header
    unlisted = other.bcc.filter(
      it => not header.bcc.has(it) and not header.bcc.any(listed => listed.is_same(it))
    )
    header.bcc.append(unlisted)
    pool_byline(edit header, other)
    if header.in_reply_to.is_empty() { header.in_reply_to = other.in_reply_to }
  }

  header
}

// Some mail programs give only the person whose message it is.
fn pool_byline(edit header: Header, other: Header) {
  if header.coauthors.is_empty() { header.coauthors = other.coauthors }
  if header.agents.is_empty() { header.agents = other.agents }
}
