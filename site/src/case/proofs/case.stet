// What it takes to prove that the marks on a message tell the truth.
part of case

proof fn is_marked_if_altered(message: Message, emails: [Email], e: Size) {
  require e < emails.size and is_faithful(message, emails[e].message(), emails)
  require has_its_variants(message, emails)
  claim message.is_altered() == is_altered(emails, emails[e])

  own = message.basis.passage(emails).wording
  prove message.sources.places.has(Place { email: e, position: 0 })
  prove message.is_altered()
    == any place in message.sources.places { place.passage(emails).wording != own }
  prove every place in message.sources.places {
    if place.passage(emails).wording != emails[e].passages[0].wording {
      is_altered(emails, emails[e])
    }
  }

  prove every k in 0..emails.size {
    every p in 0..emails[k].passages.size {
      if emails[k].passages[p].message == emails[e].message() and not message.is_altered() {
        message.sources.places.has(Place { email: k, position: p })
          and emails[k].passages[p].wording == own
      }
    }
  }
}

proof fn is_variant_if_different(message: Message, place: Place, emails: [Email]) {
  require is_in(place, emails) and is_faithful(message, place.passage(emails).message, emails)
  require has_its_variants(message, emails)
  claim (any variant in message.variants { variant.places.has(place) })
    == (place.passage(emails).wording != message.basis.passage(emails).wording)

  prove message.sources.places.has(Place { email: place.email, position: place.position })
}

proof fn stays_whole(document: Document, given: Email, email: Email) {
  require matching.is_same_email(email, given) and document.is_whole_in(given)
  claim document.is_whole_in(email)

  placement.goes_by_the_words(given.passages, email.passages, document.text.lines())
}
