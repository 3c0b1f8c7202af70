// Quotations that leave out one of an email's recipients. Who was copied can decide privilege.
import ../mail/email { Email }
import ../mail/header { Header }
import ../mail/people { Person, absent_from }

// Those in an email's To and Cc who aren't in a quotation's. One that gives no recipients leaves
// nobody out.
pub fn left_out(own: Header, quoted: List<Person>) -> List<Person> {
  if quoted.is_empty() { [] } else { absent_from(quoted, own.open_recipients()) }
}

pub spec fn loses_someone(emails: [Email], original: Email) -> Bool {
  opaque
  any email in emails {
    any quote in email.passages[1..] {
      quote.message == original.message()
        and not left_out(original.header(), quote.header.open_recipients()).is_empty()
    }
  }
}

// For each email, whether a quotation of it leaves someone out.
pub fn find(emails: [Email]) -> List<Bool> {
  claim result.size == emails.size
  claim every e in 0..emails.size { result[e] == loses_someone(emails, emails[e]) }

  quoted = quoted_recipients(emails)
  emails.map(email => {
    quoted.get(email.message()) is some(lists)
      and lists.any(list => not left_out(email.header(), list).is_empty())
  })
}

// The recipients that each message's quotations give. A long thread repeats them many times.
fn quoted_recipients(emails: [Email]) -> Map<Size, Set<List<Person>>> {
  var found = Map<Size, Set<List<Person>>>()
  for email in emails {
    for quote in email.passages[1..] {
      found.get_or_insert(quote.message, Set()).add(quote.header.open_recipients())
    }
  }

  found
}
