// What it takes to prove that the chronology is in order, and notes each altered message.
part of chronology

proof fn goes_by_the_clock(a: Header, b: Header) {
  require (a.order(), a.time_exactness()) <= (b.order(), b.time_exactness())
  claim may_precede(a, b)
}

proof fn has_variants_if_disputed(message: Message, number: Size, emails: [Email]) {
  require is_faithful(message, number, emails) and has_its_variants(message, emails)

  spec own = message.basis.passage(emails).wording
  claim message.is_altered() == is_disputed(number, own, emails)

  prove message.is_altered()
    == any place in message.sources.places { place.passage(emails).wording != own }
}
