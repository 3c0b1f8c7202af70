// Quotations that were matched to a message, though their subject or recipients say that they may
// be of another. Someone who clears her inbox can write "Approved." twice in a minute.
import ../mail/header { Header }
import ../mail/people { absent_from }
import ./agreement { may_differ_by_zone, subjects_disagree }
import ./case { Case }
import ./messages { Message }
import ./sources { Place }

// One message that may be separate. The quotation at `fullest` gives all that the others do.
pub data Separate { fullest: Place, places: List<Place> }

pub fn may_be_separate(case: Case, message: Message, place: Place) -> Bool {
  quoted = place.passage(case.emails).header
  place.is_quotation()
    and (subjects_disagree(quoted, message.header) or is_to_others(case, message, quoted))
}

// Whether both give recipients, and have none in common.
fn is_to_others(case: Case, message: Message, quoted: Header) -> Bool {
  // Each copy of an email has its recipients in the same order, and may spell them differently.
  var own = message.header.recipients().map(person => [person].list())
  for place in message.sources.originals() {
    for i, person in place.passage(case.emails).header.open_recipients() {
      own[i].push_unique(person)
    }
  }

  given = quoted.recipients()
  not own.is_empty()
    and not given.is_empty()
    and not given.any(person => own.any(spellings => person.fits(spellings)))
}

// Each such message once, however many quotations it has.
pub fn find(case: Case) -> List<Separate> {
  claim every _, message in case.messages {
    every place in message.sources.places {
      if may_be_separate(case, message, place) {
        any separate in result { separate.places.has(place) }
      }
    }
  }

  group(case, doubtful_quotations(case))
}

// Those with the fullest headers come first.
fn doubtful_quotations(case: Case) -> List<Place> {
  claim every _, message in case.messages {
    every place in message.sources.places {
      if may_be_separate(case, message, place) { result.has(place) }
    }
  }

  var places = List<Place>()
  for _, message in case.messages {
    for place in message.sources.places {
      if may_be_separate(case, message, place) { places.push(place) }
    }
  }

  places.sorted_by(it => vagueness(it.passage(case.emails).header))
}

fn group(case: Case, places: [Place]) -> List<Separate> {
  claim every place in places {
    any separate in result { separate.places.has(place) }
  }

  var found = List<Separate>()
  for place in places {
    if found.find_where(it => stands_for(case, it.fullest, place)) is some(at) {
      found[at].places.push(place)
    } else {
      found.push(Separate { fullest: place, places: [place] })
    }
  }

  found
}

fn vagueness(header: Header) -> (Bool, Int, Int) {
  (header.topic().is_empty(), -header.recipients().size, -header.time_exactness())
}

// Whether to ask for the first quotation's message is to ask for the second's.
fn stands_for(case: Case, first: Place, second: Place) -> Bool {
  (a, b) = (first.passage(case.emails), second.passage(case.emails))
  (full, other) = (a.header, b.header)
  is_one_sending = a.message == b.message
    or (full.sent?.clock is not none
      and full.sent == other.sent
      and full.sender.is_same(other.sender))
  is_one_sending
    and not subjects_disagree(full, other)
    and (other.topic().is_empty() or not full.topic().is_empty())
    and full.time_exactness() >= other.time_exactness()
    and not (full.sent is some(one) and other.sent is some(two) and may_differ_by_zone(one, two))
    and absent_from(full.recipients(), other.recipients()).is_empty()
}
