import ../case/case { Case }
import ../helpers/piles { case_as_labeled }

// The number of the message that the email with this label is the original of.
fn message_in(case: Case, label: Str) -> Size {
  case.emails.first_where(email => email.label == label)?.message() else panic("no such email")
}

test "the invented case gives up its secrets" {
  case = case_as_labeled(documents())
  senders = case.missing().map(number => case.messages[number].header.sender.name)
  expect senders == ["Grant Ellery", "Owen Pike", "Dana Whitlock", "Plant Monitor", "Grant Ellery"]
  expect case.altered() == [message_in(case, "NCS-101")]
  expect case.conversations.map(it => it.members.size) == [12, 4, 6, 3, 1]
}
