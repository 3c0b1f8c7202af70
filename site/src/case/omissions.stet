// Quotations that leave out one of an email's recipients. Who was copied can decide privilege.
import ../mail/email { Email }
import ../mail/header { Header }
import ../mail/people { Person, absent_from, is_named_in }

// Those in an email's To and Cc who aren't in a quotation's. One that gives no recipients leaves
// nobody out.
pub fn left_out(own: Header, quoted: List<Person>) -> List<Person> {
  claim quoted.is_empty()
    or every person in own.open_recipients() { result.has(person) or is_named_in(quoted, person) }

  if quoted.is_empty() { [] } else { absent_from(quoted, own.open_recipients()) }
}

pub spec fn loses_someone(emails: [Email], original: Email) -> Bool {
  opaque
  any quoted: List<Person> {
    is_quoted_with(emails, original.message(), quoted)
      and not left_out(original.header(), quoted).is_empty()
  }
}

// Whether a quotation of this message gives these people in its To and Cc.
pub spec fn is_quoted_with(emails: [Email], message: Size, people: List<Person>) -> Bool {
  any email in emails {
    any quote in email.passages[1..] {
      quote.message == message and quote.header.open_recipients() == people
    }
  }
}

// For each email, whether a quotation of it leaves someone out.
pub fn find(emails: [Email]) -> List<Bool> {
  claim result.size == emails.size
  claim every e in 0..emails.size { result[e] == loses_someone(emails, emails[e]) }

  quoted = quoted_recipients(emails)
  emails.map(email => {
    quoted.get(email.message()) is some(lists)
      and lists.any(list => not left_out(email.header(), list).is_empty())
  })
}

// The recipients that each message's quotations give. A long thread repeats them many times.
fn quoted_recipients(emails: [Email]) -> Map<Size, Set<List<Person>>> {
  claim every message, lists in result {
    every people in lists { is_quoted_with(emails, message, people) }
  }

  claim every email in emails {
    every quote in email.passages[1..] {
      result.has(quote.message) and result[quote.message].has(quote.header.open_recipients())
    }
  }

  var found = Map<Size, Set<List<Person>>>()
  for email in emails {
    for quote in email.passages[1..] {
      found.get_or_insert(quote.message, Set()).add(quote.header.open_recipients())
    }
  }

  found
}
