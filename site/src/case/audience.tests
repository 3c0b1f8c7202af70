import ../mail/people { short_names }
import ../helpers/emails { note }
import ../helpers/piles { case_of }

// Who joined at the email's own message, whether that's certain, and who was left off.
fn changes(text: Text) -> (Text, Bool, Text) {
  audience = audience_of(case_of([text]), 0)
  (short_names(audience.joined), audience.is_certain, short_names(audience.left_off))
}

const opening = note("Ann", "9:07", "Ready.", fields: "To: Bo; Cy\nBcc: Zed")
const aside = note("Bo", "9:20", "Is it?", fields: "To: Ann; Di\nCc: Di") + opening

expect changes(opening) == ("", true, "")
expect changes(aside) == ("Di", true, "Cy")

test "someone who is brought back hasn't joined" {
  expect changes(note("Di", "9:40", "Yes.", fields: "To: Ann; Bo; Cy") + aside) == ("", true, "")
}

test "a forward leaves nobody off" {
  forward = note("Bo", "9:20", "Look.", fields: "To: Di\nSubject: Fwd: Bolts")
  expect changes(forward + opening) == ("Di", true, "")
}

test "a quotation with no recipients can't show who was there already" {
  reply = note("Bo", "9:20", "Yes.", fields: "To: Ann; Di")
  expect changes(reply + "On March 3, 2025 9:07, Ann wrote:\n> Ready?") == ("Di", false, "")
}

test "a blind copy joins, whichever copy of the email shows it" {
  reply = note("Bo", "9:20", "Is it?", fields: "To: Ann; Cy") + opening
  senders_copy = reply.replace("To: Ann; Cy", "To: Ann; Cy\nBcc: Di")
  expect short_names(audience_of(case_of([reply, senders_copy]), 0).joined) == "Di"
}
