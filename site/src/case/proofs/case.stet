// What it takes to prove that the marks on a message tell the truth.
part of case

proof fn is_marked_if_altered(message: Message, emails: [Email], e: Size) {
  require e < emails.size and is_faithful(message, emails[e].message(), emails)
  require has_its_variants(message, emails)
  claim message.is_altered() == is_altered(emails, emails[e])

  own = message.basis.passage(emails).wording
  prove message.is_altered()
    == any place in message.sources.places { place.passage(emails).wording != own }
}

proof fn is_variant_if_different(message: Message, place: Place, emails: [Email]) {
  require is_in(place, emails) and is_faithful(message, place.passage(emails).message, emails)
  require has_its_variants(message, emails)
  claim (any variant in message.variants { variant.places.has(place) })
    == (place.passage(emails).wording != message.basis.passage(emails).wording)
}

proof fn stays_whole(document: Document, given: Email, email: Email) {
  require matching.is_same_email(email, given) and document.is_whole_in(given)
  claim document.is_whole_in(email)

  placement.goes_by_the_words(given.passages, email.passages, document.text.lines())
}
