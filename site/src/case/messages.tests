import ../helpers/emails { note }
import ../helpers/piles { matched_emails }

const warning = note("Ann", "9:07", "The bolts will not hold.", fields: "To: Bo\nSubject: Bolts")

test "a message that's only quoted is reconstructed from all of its quotations" {
  bare = note("Bo", "9:30", "Oh.") + "On March 3, 2025 9:07, Ann wrote:\n> The bolts will not hold."
  messages = rebuild(matched_emails([bare, note("Cy", "9:45", "Ah.") + warning])).values()
  [lost] = messages.filter(it => it.is_reconstructed()) else panic("one is missing")
  expect messages.size == 3
  expect lost.text == "The bolts will not hold." and not lost.is_altered()
  expect lost.sources.quotations()
    == [Place { email: 0, position: 1 }, Place { email: 1, position: 1 }]
  expect (lost.header.subject, lost.header.to[0].name) == ("Bolts", "Bo")
}

test "an original's text wins, and each other wording is a variant" {
  altered = note("Ann", "9:07", "The bolts will hold.")
  texts: List<Text> = [
    note("Bo", "9:30", "Oh.") + altered,
    note("Cy", "9:45", "Ah.") + altered,
    warning,
  ]
  message = rebuild(matched_emails(texts))[2]
  expect message.text == "The bolts will not hold." and not message.is_reconstructed()
  expect message.variants.map(it => (it.wording, it.places.size)) == [("The bolts will hold.", 2)]
}

test "a quotation is a variant however deep it lies" {
  chain = List.filled_by(30, i => note("P{i}", "10:{59 - i}", "Reply {i}.")).join("")
  texts: List<Text> = [warning, chain + note("Ann", "9:07", "The bolts will hold.")]
  expect rebuild(matched_emails(texts))[0].variants
    == [Variant { wording: "The bolts will hold.", places: [Place { email: 1, position: 30 }] }]
}

table Holder | fields: Str {
  recipient  | "To: Bo"
  sender     | "To: Bo\nBcc: Cy Fox; Di"
  blind      | "To: Bo\nBcc: Fox, Cy"
  filed      | "To: Bo\nIn-Reply-To: <1@a>"
}

test "a message has all that its copies give, in whatever order they come" (holders: List<Holder>) {
  if holders.is_empty() { return }
  texts = holders.map(holder => note("Ann", "9:07", "Now.", fields: holder.fields))
  header = rebuild(matched_emails(texts))[0].header
  blind = if holders.has(:sender) { 2 } else if holders.has(:blind) { 1 } else { 0 }
  expect header.bcc.size == blind
  expect (header.in_reply_to == "<1@a>") == holders.has(:filed)
}
