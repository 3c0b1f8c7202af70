import ../helpers/emails { note }
import ../helpers/piles { case_of }

const first = note("Ann", "9:07", "The bolts are here.")
const second = note("Bo", "9:20", "Count them.", fields: "Subject: RE: Bolts")

fn outlines(case: Case) -> List<Text> {
  case.conversations.map(conversation => {
    steps = conversation.members.map(number => {
      sender = case.messages[number].header.sender.name
      link = case.threads.link(number) else return "{sender}"
      "{sender} {link.kind.name} {case.messages[link.parent].header.sender.name}"
    })

    "{conversation.title}: {steps.join(", ")}"
  })
}

test "a conversation runs through a message that's missing" {
  case = case_of([
    note("Di", "9:12", "Look.", fields: "Subject: FW: Bolts") + first,
    note("Cy", "9:45", "Twelve.", fields: "Subject: RE: Bolts") + second + first,
    note("Ed", "8:01", "Soup?", fields: "Subject: Lunch"),
    first,
  ])
  expect outlines(case) == ["Lunch: Ed", "Bolts: Ann, Di forward Ann, Bo reply Ann, Cy reply Bo"]
  expect case.missing().map(number => case.messages[number].text) == ["Count them."]
}

test "a reply that quotes nothing is linked by its In-Reply-To" {
  case = case_of([
    note("Ann", "9:07", "Ready?", fields: "Message-ID: <1@a>"),
    note("Bo", "9:20", "Yes.", fields: "In-Reply-To: <1@a>"),
  ])
  expect outlines(case) == ["No subject: Ann, Bo reply Ann"]
}

test "emails that quote each other still make one conversation" {
  expect outlines(case_of([first + second, second + first])) == ["Bolts: Bo, Ann reply Bo"]
}

expect Case([]).conversations.is_empty()

fn marked(sender: Str, clock: Str, text: Str) -> Text {
  "On March 3, 2025 at {clock}, {sender} wrote:\n> {text}\n\n"
}

test "two messages that one reply quotes in turn don't answer each other" {
  both =
    marked("Ann", "9:07", "The bolts are here.") + "Good.\n\n" + marked("Bo", "9:20", "Count them.")
  expect outlines(case_of([first, second + first, note("Cy", "9:45", both + "Twelve.")]))
    == ["Bolts: Ann, Bo reply Ann, Cy reply Ann"]
}

test "an email that one reply quotes twice isn't requested" {
  twice = marked("Ann", "9:07", "The bolts") + "Which?\n\n" + marked("Ann", "9:07", "are here.")
  expect case_of([first, note("Cy", "9:45", twice + "Where?")]).missing().is_empty()
}
