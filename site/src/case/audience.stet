// Who came into a conversation at a message, and who was dropped from it.
import ../mail/people { Person }
import ./case { Case }

pub data Audience {
  // Recipients who are on none of the messages that lead up to this one.
  joined: List<Person> = [],
  // False if the message before names no recipients, so that they may have been on it.
  is_certain: Bool = true,
  // People on the message that this answers, who aren't on this one.
  left_off: List<Person> = [],
}

pub fn audience_of(case: Case, message: Size) -> Audience {
  link = case.threads.link(message) else return Audience {}
  header = case.messages[message].header
  before = case.messages[link.parent].header
  earlier = case.threads.ancestors(message).flat_map(it => case.messages[it].header.people())

  // A forward isn't expected to reach the same people.
  can_drop = link.kind == :reply and not header.recipients().is_empty()
  Audience {
    joined: without(header.recipients(), earlier + [header.sender]),
    is_certain: not before.recipients().is_empty(),
    left_off: if can_drop {
      without([before.sender] + before.to + before.cc, header.people())
    } else {
      []
    },
  }
}

fn without(people: [Person], others: [Person]) -> List<Person> {
  var rest = List<Person>()
  for person in people {
    // Most people are spelled alike, which is far quicker to see.
    if others.has(person) { continue }
    is_listed = others.any(it => it.is_same(person)) or rest.any(it => it.is_same(person))
    if person.is_known() and not is_listed { rest.push(person) }
  }

  rest
}
