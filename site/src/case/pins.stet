// What keeps an email on the reading list, even if other emails have all that it shows.
import ../mail/email { Email }
import ./omissions { loses_someone }

// A quotation of the email has other words, or a reconstructed message may be the email, or a
// quotation of it leaves out one of its recipients.
pub type Pin = altered | possibly_altered | recipient_left_out

// `lookalikes` has the reconstructed messages that may be this email.
pub spec fn has_pin(email: Email, pin: Pin, emails: [Email], lookalikes: [Size]) -> Bool {
  match pin {
    :altered => is_altered(emails, email)
    :possibly_altered => not lookalikes.is_empty()
    :recipient_left_out => loses_someone(emails, email)
  }
}

pub spec fn is_altered(emails: [Email], original: Email) -> Bool {
  any email in emails {
    any quote in email.passages {
      quote.message == original.message() and quote.wording != original.passages[0].wording
    }
  }
}

// Each email's pins. `lookalikes` has a list for each email.
pub fn pins_of(emails: [Email], lookalikes: [List<Size>]) -> List<List<Pin>> {
  require lookalikes.size == emails.size
  claim result.size == emails.size
  claim every e in 0..emails.size {
    every pin: Pin {
      result[e].has(pin) == has_pin(emails[e], pin, emails, lookalikes[e])
    }
  }

  disputed = disputed_messages(emails)
  has_omission = omissions.find(emails)
  List.filled_by(emails.size, e => {
    Pin.all.filter(pin => match pin {
      :altered => disputed.has(emails[e].message())
      :possibly_altered => not lookalikes[e].is_empty()
      :recipient_left_out => has_omission[e]
    })
  })
}

// The messages that appear in more than one wording.
fn disputed_messages(emails: [Email]) -> Set<Size> {
  claim every email in emails { result.has(email.message()) == is_altered(emails, email) }

  said = emails.flat_map(email => email.passages.map(it => (it.message, it.wording[..])))
  prove every pair in said {
    any email in emails {
      any it in email.passages { it.message == pair.0 and it.wording == pair.1 }
    }
  }

  prove every email in emails {
    every it in email.passages {
      any pair in said { it.message == pair.0 and it.wording == pair.1 }
    }
  }

  one_wording = Map.of(said, it => it)
  prove every message, wording in one_wording {
    any pair in said { pair.0 == message and pair.1 == wording }
  }

  Set.of(said.filter(((message, wording)) => one_wording.get(message) != wording).map(it => it.0))
}
