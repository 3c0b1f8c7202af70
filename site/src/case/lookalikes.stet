// A quotation with other words and nearly an email's header is either a misquotation of it or a
// second message. The pile can't settle which, so both stand.
import ../mail/email { Email }
import ../mail/header { Header }
import ./agreement { day_of, days_around, subjects_disagree, times_agree }
import ./cover
import ./messages { Message }
import ./quoting { Quoting, quotes }

// Whether a reconstructed message may be this email.
pub spec fn may_be(message: Message, email: Email, emails: [Email]) -> Bool {
  message.is_reconstructed()
    and resembles(message, email.header(), emails)
    and not quotes(emails, message.number, email.message())
    and not quotes(emails, email.message(), message.number)
}

// For each email, the reconstructed messages that may be it.
pub fn find(emails: [Email], messages: Map<Size, Message>) -> List<List<Size>> {
  claim are_lookalikes(result, emails, messages)

  missing = messages.keys().filter(number => messages[number].is_reconstructed())
  days = missing.map(number => days_of(messages[number], emails))
  by_day = cover.index(days)
  var nesting = Quoting(emails), found = List<List<Size>>()
  for e, email in emails {
    invariant every k in 0..e { are_lookalikes_of(found[k], emails[k], emails, messages) }

    around = days_around(email.header())
    near = cover.look_up(around, by_day)

    // Looking only at the nearest days misses none.
    prove every i in 0..missing.size {
      if may_be(messages[missing[i]], email, emails) {
        (any day in days[i] { around.has(day) }) and near.has(i)
      }
    }

    numbers = near.map(i => missing[i])
    prove every number, message in messages {
      if may_be(message, email, emails) { missing.has(number) and numbers.has(number) }
    }

    found.push(confirmed(numbers, email, emails, messages, edit nesting))
  }

  found
}

pub spec fn are_lookalikes(
  found: [List<Size>],
  emails: [Email],
  messages: Map<Size, Message>,
) -> Bool {
  found.size == emails.size
    and every e in 0..emails.size { are_lookalikes_of(found[e], emails[e], emails, messages) }
}

spec fn are_lookalikes_of(
  found: [Size],
  email: Email,
  emails: [Email],
  messages: Map<Size, Message>,
) -> Bool {
  every number: Size {
    found.has(number) == (messages.has(number) and may_be(messages[number], email, emails))
  }
}

// Those of these reconstructed messages that may be the email.
fn confirmed(
  candidates: [Size],
  email: Email,
  emails: [Email],
  messages: Map<Size, Message>,
  edit nesting: Quoting,
) -> List<Size> {
  proved require nesting.emails == emails
  proved require every number in candidates {
    messages.has(number) and messages[number].is_reconstructed()
  }

  claim nesting.emails == emails
  claim every number in result {
    candidates.has(number) and may_be(messages[number], email, emails)
  }

  claim every number in candidates {
    if may_be(messages[number], email, emails) { result.has(number) }
  }

  var found = List<Size>()
  for at, number in candidates {
    invariant every it in found { candidates.has(it) and may_be(messages[it], email, emails) }
    invariant every it in candidates[..at] {
      if may_be(messages[it], email, emails) { found.has(it) }
    }

    message = messages[number]
    if resembles(message, email.header(), emails)
        and not nesting.has_chain(message.number, email.message())
        and not nesting.has_chain(email.message(), message.number) {
      found.push(number)
    }
  }

  found
}

// A message's quotations can give different headers, so each part need only fit in one of them.
fn resembles(message: Message, own: Header, emails: [Email]) -> Bool {
  claim if result {
    any place in message.sources.places {
      days_around(own).has(day_of(place.passage(emails).header))
    }
  }

  places = message.sources.places
  places.any(it => times_agree(it.passage(emails).header, own))
    and places.any(it => it.passage(emails).header.sender.is_same(own.sender))
    and (message.header.topic().is_empty() or places.any(it => {
      quoted = it.passage(emails).header
      not quoted.topic().is_empty() and not subjects_disagree(quoted, own)
    }))
}

fn days_of(message: Message, emails: [Email]) -> List<Int?> {
  message.sources.places.map(place => day_of(place.passage(emails).header))
}
