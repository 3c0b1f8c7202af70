// Decides which passages are the same message. This is a judgment, so most of it is only tested.
// A wrong match can't hide any words, since the reading list keeps every wording of a message.
import unicode

import ../mail/email { Email, Passage }
import ../mail/header { Header }
import ../mail/people { Person, absent_from }
import ./agreement { Timing, conflict, day_of, days_around, subjects_disagree, timing }
import ./likeness { Lexicon, alike_percent, same_percent }
import ./sources { Place, Sources, gather, places_in }

part repeats
part proofs/matching

// How well a quotation fits a message, with what counts most first. The header comes before the
// words, since those may have been altered.
data Score {
  time: Int,
  is_on_topic: Bool,
  is_to_same_people: Bool,
  is_verbatim: Bool,
  likeness: Int,
}

Score is Ordered

const perfect = Score {
  time: Int(Timing.exact),
  is_on_topic: true,
  is_to_same_people: true,
  is_verbatim: true,
  likeness: same_percent,
}

data Match { message: Size, score: Score }

// The passage that others are compared with, and how each copy spells its sender and each of its
// open recipients. If no copy was handed over, the passage is the quotation with the fullest
// header, and the sender's spellings are those of all its quotations.
data Seen { model: Passage, senders: List<Person>, recipients: List<List<Person>> }

// Each message, and the messages of each day. The first `handed_over` are those that have
// originals.
type Known {
  messages: List<Seen> = [],
  handed_over: Size = 0,
  by_day: Map<Int?, List<Size>> = Map(),
  lexicon: Lexicon = Lexicon(),
}
  claim @handed_over <= @messages.size
  claim every seen in @messages {
    every sender in seen.senders { shares_address(sender, seen.senders) }
  }

// Gives each passage the number of its message. Originals go first, so that a quotation can find
// its original wherever that is in the pile.
pub fn identify(edit emails: List<Email>) {
  claim emails.size == (old emails).size
  claim every i in 0..emails.size { is_same_email(emails[i], (old emails)[i]) }
  claim keeps_senders_apart(emails)

  var known = Known {}
  for e in 0..emails.size {
    invariant every i in 0..e {
      known.has_sender(emails[i].message(), emails[i].header().sender)
    }

    number = known.place_original(emails[e].passages[0])
    emails[e].passages[0].message = number
  }

  known.handed_over = known.messages.size
  spec originals = known
  for e in 0..emails.size {
    invariant every i in 0..emails.size {
      originals.has_sender(emails[i].message(), emails[i].header().sender)
    }

    invariant known.extends(originals)

    // No quotation so far is taken for the email of a sender with another address.
    invariant every i in 0..e { originals.admits_quotations(emails[i]) }

    is_placed = List.filled_by(emails[e].passages.size, position => position == 0)
    known.place_quotations(edit emails[e], is_placed)
  }

  known.move_repeats(edit emails)
}

fn Known.place_original(edit self, own: Passage) -> Size {
  claim @has_sender(result, own.header.sender)
  claim every number in 0..(old self).messages.size {
    every sender in (old self).messages[number].senders { @has_sender(number, sender) }
  }

  twin = @near(own.header).first_where(it => is_duplicate(@messages[it], own)) else return @add(own)
  @messages[twin].senders.push_unique(own.header.sender)
  for i, person in own.header.open_recipients() {
    @messages[twin].recipients[i].push_unique(person)
  }

  twin
}

fn Known.has_original(self, number: Size) -> Bool { number < @handed_over }

fn Known.place_quotations(edit self, edit email: Email, take is_placed: List<Bool>) {
  proved require is_placed.size == email.passages.size and is_placed[0]
  claim is_same_email(email, old email) and identical(email.passages[0], (old email).passages[0])
  claim @extends(old self)
  claim every p in 1..email.passages.size {
    if (old is_placed)[p] {
      email.passages[p].message == (old email).passages[p].message
    } else {
      (old self).admits(email.passages[p].message, email.passages[p].header.sender)
    }
  }

  var turns = List.filled_by(email.passages.size, position => Size(position)).reversed()

  // Those that have let a rival go first since one was last placed. Two mustn't wait for each
  // other.
  var waiting = List<Size>()
  while turns.pop() is some(position) {
    invariant is_same_email(email, old email)
      and identical(email.passages[0], (old email).passages[0])

    invariant @extends(old self) and is_placed.size == email.passages.size
    invariant every p in 0..email.passages.size { is_placed[p] or turns.has(p) }
    invariant every p in 0..email.passages.size {
      if (old is_placed)[p] {
        is_placed[p] and email.passages[p].message == (old email).passages[p].message
      } else if is_placed[p] {
        (old self).admits(email.passages[p].message, email.passages[p].header.sender)
      }
    }

    if is_placed[position] { continue }
    quote = copy email.passages[position]
    quoter = email.passages[quote.quoted_by else 0].header
    nested = nested_with(email, position)
    taken = nested.filter(it => is_placed[it]).map(it => email.passages[it].message)
    found = @best_match(quote, quoter, taken)

    // A rival may have a still better match elsewhere, so this one gets another turn after it.
    others = nested.filter(it => not is_placed[it] and not waiting.has(it))
    if found is some(wanted) and @rival(email, position, wanted, others) is some(rival) {
      waiting.push(position)
      turns.extend([position, rival])
      continue
    }

    number = found?.message else @add(quote)
    if not @has_original(number) { @learn(number, quote) }
    email.passages[position].message = number
    is_placed[position] = true
    waiting.clear()
  }
}

// The best of `others` for the message that the quotation at `position` wants, if it beats that
// one. On a tie the outer one wins.
fn Known.rival(edit self, email: Email, position: Size, wanted: Match, others: [Size]) -> Size? {
  claim identical(@messages, old @messages) and @handed_over == old @handed_over

  message = @messages[wanted.message]
  var winner = position, best = wanted.score
  for other in others {
    // Comparing names and words is slow, and is seldom needed.
    if best == perfect and other > winner { continue }
    quote = email.passages[other]
    at_most = Score {
      ..perfect,
      time: Int(timing(message.model.header, quote.header)),
      is_verbatim: message.model.wording == quote.wording,
    }

    if (at_most, -other) < (best, -winner) or not header_fits(message, quote.header) { continue }
    likenesses = @lexicon.likenesses(quote.wording, [(wanted.message, message.model.wording[..])])
    theirs = score(message, quote, likenesses[0]) else continue
    if (theirs, -other) > (best, -winner) { (winner, best) = (other, theirs) }
  }

  if winner == position { none } else { winner }
}

// They're the same in all but the numbers that their passages were given.
pub spec fn is_same_email(a: Email, b: Email) -> Bool {
  a.id == b.id
    and a.label == b.label
    and a.attachments == b.attachments
    and a.passages.size == b.passages.size
    and every p in 0..a.passages.size { is_same_passage(a.passages[p], b.passages[p]) }
}

spec fn is_same_passage(a: Passage, b: Passage) -> Bool {
  identical((a.header, a.heading, a.text, a.wording), (b.header, b.heading, b.text, b.wording))
    and (a.asides, a.quoted_by, a.is_forwarded, a.is_interleaved)
      == (b.asides, b.quoted_by, b.is_forwarded, b.is_interleaved)
}

// No passage is taken for the email of a sender with a different address.
pub spec fn keeps_senders_apart(emails: [Email]) -> Bool {
  every email in emails {
    every passage in email.passages { suits_its_originals(passage, emails) }
  }
}

spec fn suits_its_originals(passage: Passage, emails: [Email]) -> Bool {
  every original in emails {
    if original.message() == passage.message {
      not conflict(original.header().sender.address, passage.header.sender.address)
    }
  }
}

// The passages that quote this one or that it quotes, at any depth. No message quotes itself, so
// none of them can be the same message.
fn nested_with(email: Email, position: Size) -> List<Size> {
  var nested = List<Size>()
  while email.passages[nested.last() else position].quoted_by is some(outer) { nested.push(outer) }

  // All that a passage quotes comes straight after it.
  for inner in position + 1..email.passages.size {
    if (email.passages[inner].quoted_by else 0) < position { break }
    nested.push(inner)
  }

  nested
}

fn Known.add(edit self, passage: Passage) -> Size {
  message = @messages.size
  @by_day.get_or_insert(day_of(passage.header), []).push(message)
  @messages.push(Seen(passage))
  message
}

// Nothing more is matched to this message.
fn Known.withdraw(edit self, number: Size) {
  @by_day[day_of(@messages[number].model.header)].retain(other => other != number)
}

fn Seen.new(model: Passage) -> Seen {
  Seen { model, senders: [model.header.sender], recipients: recipients_of(model.header) }
}

fn recipients_of(header: Header) -> List<List<Person>> {
  header.open_recipients().map(person => [person].list())
}

// A vague quotation fits many messages, so it gives way to the first that says which one it is.
fn Known.learn(edit self, number: Size, quote: Passage) {
  proved require number < @messages.size
  proved require shares_address(quote.header.sender, @messages[number].senders)

  edit seen = @messages[number]
  seen.senders.push_unique(quote.header.sender)
  if fullness(quote.header) <= fullness(seen.model.header) { return }
  @by_day[day_of(seen.model.header)].retain(other => other != number)
  @by_day.get_or_insert(day_of(quote.header), []).push(number)
  @lexicon.forget(number)
  seen.model = quote
  seen.recipients = recipients_of(quote.header)
}

fn fullness(header: Header) -> (Int, Bool, Bool) {
  (header.time_exactness(), header.sender.is_known(), not header.subject.is_empty())
}

fn Known.near(self, header: Header) -> List<Size> {
  if header.sent is none { return @by_day.values().flatten() }
  (days_around(header) + [none]).flat_map(it => @by_day.get(it) else [])
}

fn Known.best_match(edit self, quote: Passage, quoter: Header, excluded: [Size]) -> Match? {
  claim identical(@messages, old @messages) and @handed_over == old @handed_over
  claim if result is some(found) {
    found.message < @messages.size
      and shares_address(quote.header.sender, @messages[found.message].senders)
  }

  candidates = @near(quote.header)
    .filter(it => not excluded.has(it) and header_fits(@messages[it], quote.header))
  wordings = candidates.map(it => (it, @messages[it].model.wording[..]))
  likenesses = @lexicon.likenesses(quote.wording, wordings)
  var matches = List<Match>()
  for i, message in candidates {
    invariant every it in matches { candidates.has(it.message) }

    matches.push(Match {
      message,
      score: score(@messages[message], quote, likenesses[i]) else continue,
    })
  }

  matches.max_by(it => @preference(it, quote.header, quoter))
}

// On a tie the reply's subject decides, but it never takes a faithful quotation from its email.
fn Known.preference(self, found: Match, quoted: Header, quoter: Header) -> (Score, Bool, Bool) {
  header = @messages[found.message].model.header
  is_faithful =
    found.score == perfect and unicode.lower(header.topic()) == unicode.lower(quoted.topic())
  (found.score, is_faithful and @has_original(found.message), not subjects_disagree(header, quoter))
}

// Two people's copies of one email. Only the sender's shows its blind copies.
fn is_duplicate(message: Seen, own: Passage) -> Bool {
  claim if result { shares_address(own.header.sender, message.senders) }

  (first, second) = (message.model.header, own.header)
  message.model.wording == own.wording
    and first.compared_subject() == second.compared_subject()
    and timing(first, second) == :exact
    and second.sender.fits(message.senders)
    and (first.to.size, first.cc.size) == (second.to.size, second.cc.size)
    and each_fits(second.open_recipients(), message.recipients)
    and not conflict(first.message_id, second.message_id)
}

fn each_fits(people: [Person], spellings: [List<Person>]) -> Bool {
  for i, person in people {
    if not person.fits(spellings[i]) { return false }
  }

  true
}

// Whether a quotation's time and sender allow it to be this message.
fn header_fits(message: Seen, quoted: Header) -> Bool {
  claim if result { shares_address(quoted.sender, message.senders) }

  if timing(message.model.header, quoted) == :apart { return false }
  if not quoted.sender.is_known() { return true }
  quoted.sender.fits(message.senders) or not message.senders.any(it => it.is_known())
}

// How good a match `quote` is, or none if it's another message.
fn score(message: Seen, quote: Passage, likeness: Int) -> Score? {
  (first, second) = (message.model.header, quote.header)
  time = timing(first, second)
  is_alike = likeness >= alike_percent

  // This rules out most of the messages that a vague quotation fits, and is quicker than the rest.
  if not is_match(time, true, is_alike) { return none }
  is_on_topic = not subjects_disagree(first, second)
  if not is_match(time, is_on_topic, is_alike) { return none }
  is_verbatim = message.model.wording == quote.wording
  Score {
    time: Int(time),
    is_on_topic,
    is_to_same_people: recipients_agree(second.open_recipients(), message.recipients, is_verbatim),
    is_verbatim,
    likeness,
  }
}

// Trying every order is slow, so that's kept for a quotation that's faithful in its words.
fn recipients_agree(people: [Person], spellings: [List<Person>], is_verbatim: Bool) -> Bool {
  if people.is_empty() or spellings.is_empty() { return true }
  people.size == spellings.size
    and (each_fits(people, spellings)
      or (is_verbatim and absent_from(people, spellings.flatten()).is_empty()))
}

// A quotation with the right sender and minute is that message, however much it was rewritten.
table is_match(time: Timing, is_on_topic: Bool, is_alike: Bool) -> Bool {
  :exact                              | true | _    => true
  :exact                              | _    | true => true
  :rounded or :other_zone or :unknown | true | true => true
  _                                   | _    | _    => false
}
