// Where each message can be found. That a reconstructed message points to all of its sources rests
// on the claims here.
import ../mail/email { Email, Passage }
import ../mail/heading

// One passage of one email, by their positions.
pub data Place { email: Size, position: Size }

// A message's original is at position 0 of its email, and its quotations are further down others.
pub data Sources { places: List<Place> } where places.size > 0

pub fn Place.passage(self, emails: [Email]) -> read Passage { emails[@email].passages[@position] }

pub fn Place.is_quotation(self) -> Bool { @position > 0 }

// The lines of its header that have to be shown as they're written.
pub fn Place.extra_fields(self, emails: [Email]) -> List<Text> {
  passage = @passage(emails)
  heading.extra_fields(passage.heading, passage.header, @is_quotation())
}

pub fn Sources.is_reconstructed(self) -> Bool { @places.all(place => place.is_quotation()) }

// Where the text comes from: the original, or else the most direct and earliest quotation.
pub fn Sources.basis(self) -> Place {
  @places.min_by(place => (place.position, place.email)) else panic("has a source")
}

pub fn Sources.originals(self) -> List<Place> { @places.filter(place => not place.is_quotation()) }

pub fn Sources.quotations(self) -> List<Place> {
  claim if @is_reconstructed() { result == @places }

  @places.filter(place => place.is_quotation())
}

// These places are where the message appears, and it appears nowhere else.
pub spec fn are_sources_of(places: [Place], message: Size, emails: [Email]) -> Bool {
  (every place in places {
    is_in(place, emails) and place.passage(emails).message == message
  })
    and every email in 0..emails.size {
      every position in 0..emails[email].passages.size {
        if emails[email].passages[position].message == message {
          places.has(Place { email, position })
        }
      }
    }
}

pub spec fn is_in(place: Place, emails: [Email]) -> Bool {
  place.email < emails.size and place.position < emails[place.email].passages.size
}

// The sources of each message, by its number.
pub fn gather(emails: [Email]) -> Map<Size, Sources> {
  claim every email in emails {
    every passage in email.passages { result.has(passage.message) }
  }

  claim every message, sources in result { are_sources_of(sources.places, message, emails) }

  var found = Map<Size, Sources>()
  places = places_in(emails)
  for at, place in places {
    invariant every done in places[..at] {
      found.get(done.passage(emails).message) is some(sources) and sources.places.has(done)
    }

    message = place.passage(emails).message
    if edit found.get(message) is some(sources) {
      sources.places.push(place)
    } else {
      found[message] = Sources { places: [place] }
    }
  }

  found
}

pub fn places_in(emails: [Email]) -> List<Place> {
  claim every place in result { is_in(place, emails) }
  claim every email in 0..emails.size {
    every position in 0..emails[email].passages.size { result.has(Place { email, position }) }
  }

  var places = List<Place>()
  for email in 0..emails.size {
    for position in 0..emails[email].passages.size { places.push(Place { email, position }) }
  }

  places
}
