// Each message that was sent, put together from its original or from its quotations.
import ../mail/email { Email }
import ../mail/header { Header }
import ./sources { Place, Sources, are_sources_of, gather }

// A wording that differs from the message's own, and the quotations that have it.
pub data Variant { wording: Text, places: List<Place> }

pub data Message {
  number: Size,
  sources: Sources,
  // Where the text comes from: the original, or else the most direct and earliest quotation.
  basis: Place,
  header: Header,
  text: Text,
  variants: List<Variant>,
}

pub fn Message.is_reconstructed(self) -> Bool { @sources.is_reconstructed() }

pub fn Message.is_altered(self) -> Bool { not @variants.is_empty() }

pub fn rebuild(emails: [Email]) -> Map<Size, Message> {
  claim every email in emails {
    every passage in email.passages { result.has(passage.message) }
  }

  claim every number, message in result { is_faithful(message, number, emails) }

  var messages = Map<Size, Message>()
  for number, found in gather(emails) { messages[number] = assemble(number, found, emails) }

  messages
}

// A message counts as reconstructed just when no email is its original. Either way it points to
// every place where it appears, and its text is the text at one of them.
pub spec fn is_faithful(message: Message, number: Size, emails: [Email]) -> Bool {
  message.is_reconstructed() == (every email in emails { email.message() != number })
    and are_sources_of(message.sources.places, number, emails)
    and message.sources.places.has(message.basis)
    and message.text == message.basis.passage(emails).text
}

fn assemble(number: Size, found: Sources, emails: [Email]) -> Message {
  proved require are_sources_of(found.places, number, emails)
  claim is_faithful(result, number, emails)

  basis = found.places.min_by(place => (place.position, place.email)) else panic("has a source")
  own = basis.passage(emails)
  differing = found.places.filter(place => place.passage(emails).wording != own.wording)
  by_wording = differing.group_by(place => copy place.passage(emails).wording)
  Message {
    number,
    sources: found,
    basis,
    header: if basis.is_quotation() { pooled_header(basis, found, emails) } else { own.header },
    text: own.text,
    variants: by_wording.map((wording, places) => Variant { wording, places }),
  }
}

// Some quotations give only a sender and a time, so what one lacks is taken from the others.
fn pooled_header(basis: Place, found: Sources, emails: [Email]) -> Header {
  var header = basis.passage(emails).header
  for place in found.places {
    other = place.passage(emails).header
    if not header.sender.is_known() { header.sender = other.sender }
    if header.sent is none { header.sent = other.sent }
    if header.subject.is_empty() { header.subject = other.subject }
    if header.recipients().is_empty() {
      (header.to, header.cc, header.bcc) = (other.to, other.cc, other.bcc)
    }

    for name in other.attachments { header.attachments.push_unique(name) }
  }

  header
}
