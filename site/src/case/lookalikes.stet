// A quotation with other words and nearly an email's header is either a misquotation of it or a
// second message. The pile can't settle which, so both stand.
import ../mail/email { Email }
import ../mail/header { Header }
import ./matching { subjects_disagree, times_agree }
import ./messages { Message }

// Whether a reconstructed message may be this email.
pub spec fn may_be(message: Message, email: Email, emails: [Email]) -> Bool {
  message.is_reconstructed() and resembles(message, email.header(), emails) and every depth: Int {
    not quotes(emails, message.number, email.message(), depth)
      and not quotes(emails, email.message(), message.number, depth)
  }
}

// Whether one message quotes another, with `depth` messages between them.
spec fn quotes(emails: [Email], outer: Size, inner: Size, depth: Int) -> Bool {
  if depth <= 0 { return quotes_directly(emails, outer, inner) }
  any middle: Size {
    quotes(emails, outer, middle, depth - 1) and quotes_directly(emails, middle, inner)
  }
}

spec fn quotes_directly(emails: [Email], outer: Size, inner: Size) -> Bool {
  any email in emails {
    any quote in email.passages {
      quote.message == inner
        and quote.quoted_by is some(at)
        and email.passages.get(at)?.message == outer
    }
  }
}

// A message's quotations can give different headers, so each part need only fit in one of them.
fn resembles(message: Message, own: Header, emails: [Email]) -> Bool {
  places = message.sources.places
  places.any(it => times_agree(it.passage(emails).header, own))
    and places.any(it => it.passage(emails).header.sender.is_same(own.sender))
    and (message.header.topic().is_empty() or places.any(it => {
      quoted = it.passage(emails).header
      not quoted.topic().is_empty() and not subjects_disagree(quoted, own)
    }))
}
