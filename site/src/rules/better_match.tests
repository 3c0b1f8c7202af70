// Which quotation gets a message that several could match.
import ../helpers/emails { note }
import ../helpers/piles { matched_emails }

// The ways in which a quotation can differ from Ann's email. A higher rank is a better match.
table Time | clock: Str | rank: Int {
  exact    | "9:07 AM"  | 4
  rounded  | "9:08 AM"  | 3
  west     | "6:07 AM"  | 2
  east     | "10:07 AM" | 2
  absent   | ""         | 1
  apart    | "9:20 AM"  | 0
}

table Subject | text: Str   | rank: Int {
  same        | "Bolts"     | 1
  reply       | "RE: Bolts" | 1
  absent      | ""          | 1
  other       | "Lunch"     | 0
}

table Recipients | to: Str          | rank: Int {
  same           | "Bo Kim; Cy Fox" | 1
  reordered      | "Cy Fox; Bo Kim" | 1
  absent         | ""               | 1
  other          | "Bo Kim; Di Ray" | 0
}

table Words | text: Str                           | rank: Int {
  same      | "Hold the bolts until Monday noon." | 3
  close     | "Ship the bolts until Monday noon." | 2
  loose     | "Ship the nuts until Monday noon."  | 1
  other     | "Approved."                         | 0
}

data Quotation { time: Time, subject: Subject, recipients: Recipients, words: Words }

const faithful = Quotation { time: :exact, subject: :same, recipients: :same, words: :same }

fn Quotation.written(self) -> Text {
  fields = "To: {@recipients.to}\nSubject: {@subject.text}"
  note("Ann Lee", @time.clock, @words.text, fields: fields)
}

// These two follow README.md.
fn Quotation.could_match(self) -> Bool {
  (is_on_topic, is_alike) = (@subject != :other, @words != :other)
  if @time == :exact {
    is_on_topic or is_alike
  } else {
    @time != :apart and is_on_topic and is_alike
  }
}

fn Quotation.rank(self) -> (Int, Int, Int, Int) {
  is_other_list = @recipients == :reordered and @words != :same
  (@time.rank, @subject.rank, if is_other_list { 0 } else { @recipients.rank }, @words.rank)
}

test "of quotations that quote each other, the best gets the message, or on a tie the outermost" (
  drawn: List<Quotation>,
) {
  // Ann's email is handed over or only quoted, and other people's may come between her quotations.
  first = each("", note("Cy", "9:30", "Why?")) + faithful.written()
  between = each("", note("Ed", "8:15", "Well?"))
  quotations = drawn.first_items(6)
  reply = note("Bo", "11:00", "Oh.") + quotations.map(it => it.written()).join(between)

  emails = matched_emails([first, reply])
  hers = emails.flat_map(it => it.passages).filter(it => it.header.sender.name == "Ann Lee")
  best = quotations.filter(it => it.could_match()).map(it => it.rank()).max()
  winner = quotations.find_where(it => it.could_match() and it.rank() == best)
  for i in 0..quotations.size {
    expect (hers[i + 1].message == hers[0].message) == (winner == i)
  }

  expect Set.of(hers[1..].map(it => it.message)).size == quotations.size
}

test "if two emails fit them equally, the best two quotations get those" (drawn: List<Quotation>) {
  held = ["1", "2"].map(id => "Message-ID: <{id}@a>\n" + faithful.written())
  quotations = drawn.first_items(6)
  reply = note("Bo", "11:00", "Oh.") + quotations.map(it => it.written()).join("")
  quotes = matched_emails(held + [reply])[2].passages[1..]
  positions = List.filled_by(quotations.size, i => i)
  best_first = positions
    .filter(i => quotations[i].could_match())
    .sorted_by(i => (quotations[i].rank(), -i))
    .reversed()
  expect positions.filter(i => quotes[i].message < 2) == best_first.first_items(2).sorted()
}

test "two that lose one email compete afresh for the next" {
  [hold, ship, like_both, like_hold] = [
    "Hold the bolts until Monday noon.",
    "Ship the nuts on Friday.",
    "Hold the bolts until Friday.",
    "Hold the bolts until Monday.",
  ].map(it => note("Ann", "9:07", it)) else panic("there are four")
  emails = matched_emails([hold, ship, note("Bo", "11:00", "Oh.") + like_both + like_hold + hold])
  expect emails[2].passages.map(it => it.message) == [2, 1, 3, 0]
}

test "a quotation that loses one email is matched with the next best, or else is missing" (
  is_held: [Bool; 5],
) {
  // Each is an hour after the next, and is quoted faithfully on top of it.
  mails = List.filled_by(5, i => note("Ann", "{13 - i}:07", "Hold the bolts in lot {i}."))
  held = List.filled_by(5, i => i).filter(i => is_held[i])
  emails = matched_emails(held.map(i => mails[i]) + [note("Bo", "15:00", "Oh.") + mails.join("")])
  for i, quote in emails[held.size].passages[1..] {
    expect emails.find_where(it => it.message() == quote.message) == held.find(i)
  }
}

// Someone's answer to a message that has this quotation.
fn answer_to(quotation: Quotation) -> Text {
  marked = quotation.written().lines().map(line => "> {line}\n").join("")
  "On March 3, 2025 at 10:50, Ed Poe wrote:\n> Look.\n>\n{marked}Oh.\n"
}

test "quotations that stand side by side don't compete, but each does with one that has both" (
  outer: Quotation,
  first: Quotation,
) {
  both = note("Bo", "11:00", answer_to(first) + answer_to(faithful))
  emails = matched_emails([faithful.written(), note("Di", "11:40", "Oh.") + outer.written() + both])
  hers = emails[1].passages.filter(it => it.header.sender.name == "Ann Lee")
  is_tie = outer.rank() == faithful.rank()
  expect hers.map(it => it.message == 0) == [is_tie, not is_tie and first.could_match(), not is_tie]
}

test "a faithful quotation isn't requested because it has the recipients in another order" {
  to = each("Cy Fox; Bo Kim", "Cy Fox\nCc: Kim, Bo")
  reordered = faithful.written().replace("Bo Kim; Cy Fox", to)
  rival = Quotation { ..faithful, words: :other }.written()
  (quotations, position) = each((reordered + rival, 1), (rival + reordered, 2))
  emails = matched_emails([faithful.written(), note("Bo", "11:00", "Oh.") + quotations])
  expect emails[1].passages[position].message == 0
}

test "nor because a missing message is just like the email" {
  twin = each(faithful.written(), "On March 3, 2025 9:07 AM, Ann Lee wrote:\n> {Words.same.text}")
  emails = matched_emails([
    faithful.written(),
    note("Bo", "11:00", "Oh.") + faithful.written() + twin,
    note("Cy", "11:20", "Ah.", fields: "Subject: Lunch") + faithful.written(),
  ])
  expect emails.map(email => email.passages.map(it => it.message)) == [[0], [1, 0, 3], [2, 0]]
}

test "a faithful quotation is of its email, unless it's inside one that matches as well" (
  replies: List<(Subject, List<Quotation>)>,
) {
  drawn = replies.first_items(5).map(it => (it.0, it.1.first_items(4).list()))
  texts = drawn.map(((subject, quotations)) => {
    note("Bo", "11:00", "Oh.", fields: "Subject: {subject.text}")
      + quotations.map(it => it.written()).join("")
  })

  emails = matched_emails([faithful.written()] + texts)
  for e, (_, quotations) in drawn {
    first = quotations.find_where(it => it.rank() == faithful.rank()) else continue
    if quotations[first].subject != :absent {
      expect emails[e + 1].passages[first + 1].message == 0
    }
  }
}
