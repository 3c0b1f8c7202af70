import ./lookalikes
import ./messages { rebuild }
import ../helpers/emails { note }
import ../helpers/piles { matched_emails }

fn to_read(texts: List<Text>) -> List<Bool> {
  emails = matched_emails(texts)
  alike = lookalikes.find(emails, rebuild(emails))
  pick(emails, alike, facts.facts_of(emails, alike))
}

const warning = note("Ann", "9:07", "The bolts will not hold the load.")
const reply = note("Bo", "9:30", "Noted.")

test "an email that's quoted whole is skipped, however its lines are wrapped" {
  rewrapped = note("Ann", "9:07", "The bolts\nwill not   hold\n\nthe load.")
  expect to_read([warning, reply + rewrapped]) == [false, true]
}

test "each branch of a conversation is read" {
  expect to_read([warning, reply + warning, note("Cy", "9:45", "Why?") + warning])
    == [false, true, true]
}

test "an altered message is read, even if it has a twin and a faithful quotation" {
  altered = note(
    "Ann",
    "9:07",
    each("The bolts will hold the load.", "The bolts", "The bolts will not hold the load?", ""),
  )
  texts: List<Text> = [warning, warning, reply + warning, note("Cy", "9:45", "See.") + altered]
  expect to_read(texts) == [true, true, true, true]
}

test "a quotation doesn't stand in for an attachment or a blind copy" {
  original = note(
    "Ann",
    "9:07",
    "The bolts will not hold the load.",
    fields: "Subject: Bolts\n{each("Attachments: a.pdf", "Bcc: Cy")}",
  )
  expect to_read([original, reply + warning]) == [true, true]
}

test "a bare name in a blind copy doesn't stand in for two namesakes" {
  copies = ["Cy", "Cy <cy@work.example>", "Cy <cy@home.example>"].map(
    it => note("Ann", "9:07", "Now.", fields: "Bcc: {it}")
  )
  expect to_read(copies) == [true, false, true]
}

test "files that only share a name are both read" {
  first = note("Ann", "9:07", "A draft.", fields: "Attachments: deal.doc")
  second = note("Bo", "9:30", "My changes.", fields: "Attachments: deal.doc")
  expect to_read([first, second + first]) == [true, true]
}

test "the same words from two people are two passages" {
  expect to_read([reply, note("Cy", "9:30", "Noted."), reply]) == [true, true, false]
}

test "a subject that no quotation repeats is read" {
  original = note("Ann", "9:07", "Now.", fields: "Subject: Shred the file")
  expect to_read([original, reply + "On March 3, 2025 9:07, Ann wrote:\n> Now."]) == [true, true]
}

test "the only quotation that names a missing message's file is read" {
  fuller = warning.replace("Subject:", "Attachments: a.pdf\nSubject:")
  expect to_read([reply + fuller, note("Cy", "9:45", "Why?") + reply + warning]) == [true, true]
}

expect to_read([]).is_empty()
