// A quotation can be placed before the missing message that it repeats has come to light. This
// moves it there, so that it doesn't matter which email comes first.
part of matching

// `twins` has the passages with each wording. `sources` is as it was when the latest round began.
// `moves` has each quotation with the missing messages that it joined, and the emails that it was
// set apart from.
type Survey {
  twins: Map<Text, List<Place>> = Map(),
  sources: Map<Size, Sources> = Map(),
  moves: Set<(Place, Size)> = Set(),
}

// How well a message suits a quotation. A missing one is shown by one of its wordings, and may be
// compared by another.
data Standing { score: Score, is_shown: Bool, is_compared: Bool }

Standing is Ordered

const no_match = Score { ..perfect, time: Int(Timing.apart) }

// Repeats are found by their wording, so here the words count as alike and the header decides.
fn header_score(message: Seen, quote: Passage) -> Score? { score(message, quote, same_percent) }

fn Known.move_repeats(edit self, edit emails: List<Email>) {
  proved require every i in 0..emails.size { @admits_quotations(emails[i]) }
  claim (old self).rematches(emails, old emails)

  var survey = Survey {}
  places = places_in(emails)
  for place in places {
    survey.twins.get_or_insert(place.passage(emails).wording, []).push(place)
  }

  // One move can lead to another. None is made twice, so the rounds come to an end.
  loop {
    invariant @extends(old self) and (old self).rematches(emails, old emails)

    survey.sources = gather(emails)
    earlier_moves = survey.moves.size
    for place in places {
      invariant @extends(old self) and (old self).rematches(emails, old emails)

      if not place.is_quotation() { continue }
      quote = copy place.passage(emails)
      var number = quote.message
      if @repeated_by(place, emails, survey) is some(missing) {
        number = missing
        survey.moves.add((place, number))
        @learn(number, quote)
      } else if @is_shown_apart(place, emails, survey) {
        survey.moves.add((place, number))
        number = @add(quote)
      } else {
        continue
      }

      emails[place.email].passages[place.position].message = number
      is_placed = @unsettle_around(place, emails, survey)
      @place_quotations(edit emails[place.email], is_placed)
    }

    if survey.moves.size == earlier_moves { return }
  }
}

// A missing message with a source that has this quotation's words, if it suits the quotation better
// than its present message does.
fn Known.repeated_by(self, place: Place, emails: [Email], survey: Survey) -> Size? {
  claim if result is some(number) {
    @handed_over <= number < @messages.size
      and shares_address(place.passage(emails).header.sender, @messages[number].senders)
  }

  quote = place.passage(emails)
  twins = survey.twins[quote.wording]
  if twins.all(it => it.passage(emails).message == quote.message) { return none }
  var best = @standing(quote.message, quote, emails, survey), found: Size? = none
  if best == Standing { score: perfect, is_shown: true, is_compared: true } { return none }

  email = emails[place.email]
  taken = nested_with(email, place.position).map(it => email.passages[it].message)
  for at in twins {
    twin = at.passage(emails)
    if @has_original(twin.message) or twin.message == quote.message { continue }
    if taken.has(twin.message) or survey.moves.has((place, twin.message)) { continue }
    if not header_fits(@messages[twin.message], quote.header) { continue }
    var offer = @standing(twin.message, quote, emails, survey)

    // If these words are only one of that message's variants, it still spares an email its mark.
    if offer.is_shown or offer.is_compared or @has_original(quote.message) {
      offer.score = header_score(Seen(twin), quote) else continue
      if offer > best { (best, found) = (offer, twin.message) }
    }
  }

  found
}

fn Known.standing(self, number: Size, quote: Passage, emails: [Email], survey: Survey) -> Standing {
  message = @messages[number]
  shown = survey.sources.get(number)?.basis().passage(emails) else message.model
  is_shown = shown.wording == quote.wording
  scores = [
    header_score(message, quote),
    if is_shown { header_score(Seen(shown), quote) } else { none },
  ]
  Standing {
    score: scores.filter_map(it => it).max() else no_match,
    is_shown,
    is_compared: message.model.wording == quote.wording,
  }
}

// Whether this quotation passes for an alteration of an email, though another email has it above or
// under that one's own words. Its twins may all pass for other emails, so that none is missing.
fn Known.is_shown_apart(self, place: Place, emails: [Email], survey: Survey) -> Bool {
  quote = place.passage(emails)
  original = @messages[quote.message]
  if not @has_original(quote.message) or original.model.wording == quote.wording { return false }
  if survey.moves.has((place, quote.message)) { return false }

  present = header_score(original, quote) else no_match
  twins = survey.twins[quote.wording].filter(it => {
    twin = it.passage(emails)
    twin.message != quote.message
      and timing(twin.header, quote.header) != :apart
      and header_fits(Seen(twin), quote.header)
      and (header_score(Seen(twin), quote) else no_match) > present
  })

  twins.all(it => @has_original(it.passage(emails).message)) and twins.any(twin => {
    email = emails[twin.email]
    nested_with(email, twin.position).any(it => {
      email.passages[it].message == quote.message
        and email.passages[it].wording == original.model.wording
    })
  })
}

// A move frees a message, which a quotation above or under it may have lost. So those are matched
// again, unless another passage bears them out. The result says which of the email's passages stay.
fn Known.unsettle_around(edit self, moved: Place, emails: [Email], survey: Survey) -> List<Bool> {
  claim identical(@messages, old @messages) and @handed_over == old @handed_over
  claim result.size == emails[moved.email].passages.size and result[0]

  email = emails[moved.email]
  var stays = List.filled(email.passages.size, true)
  for position in nested_with(email, moved.position) {
    quote = email.passages[position]
    numbers = survey.twins[quote.wording].map(it => it.passage(emails).message)
    if position == 0 or numbers.count(it => it == quote.message or not @has_original(it)) > 1 {
      continue
    }

    stays[position] = false
    if survey.sources.get(quote.message)?.places.size == 1 { @withdraw(quote.message) }
  }

  stays
}
