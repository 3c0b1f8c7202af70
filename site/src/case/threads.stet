// Links each message to the one that it answers or forwards, which makes conversations.
import ../mail/email { Email }
import ./messages { Message }

pub type Kind = reply | forward

pub data Link { parent: Size, kind: Kind }

// Each of `members` comes straight before the messages that stem from it, the earliest first.
pub data Conversation { key root: Size, title: Text, members: List<Size> }

pub type Threads { links: Map<Size, Link> = Map(), answers: Map<Size, List<Size>> = Map() }

pub fn Threads.new(emails: [Email], messages: Map<Size, Message>) -> Threads {
  by_id = Map.of(emails, email => (email.header().message_id, email.message()))
  var threads = Threads {}
  for number in by_time(messages) {
    message = messages[number]
    link = link_by_id(message, by_id) else link_by_quotation(message, emails) else continue

    // Doctored emails can quote each other in a circle.
    if link.parent == number or threads.ancestors(link.parent).has(number) { continue }
    threads.links[number] = link
    threads.answers.get_or_insert(link.parent, []).push(number)
  }

  threads
}

pub fn by_time(messages: Map<Size, Message>) -> List<Size> {
  messages.keys().sorted_by(number => messages[number].header.order())
}

fn link_by_id(message: Message, by_id: Map<Text, Size>) -> Link? {
  if message.header.in_reply_to.is_empty() { return none }
  parent = try by_id.get(message.header.in_reply_to)
  Link { parent, kind: if message.header.is_forward() { :forward } else { :reply } }
}

fn link_by_quotation(message: Message, emails: [Email]) -> Link? {
  for place in [message.basis] + message.sources.places {
    passages = emails[place.email].passages
    quote = passages.first_where(it => it.quoted_by == place.position) else continue
    is_forward = quote.is_forwarded or message.header.is_forward()
    return Link { parent: quote.message, kind: if is_forward { :forward } else { :reply } }
  }

  none
}

pub fn Threads.link(self, message: Size) -> Link? { @links.get(message) }

pub fn Threads.children(self, message: Size) -> List<Size> { @answers.get(message) else [] }

// The nearest comes first.
pub fn Threads.ancestors(self, message: Size) -> List<Size> {
  var found = List<Size>()
  while @links.get(found.last() else message) is some(link) { found.push(link.parent) }

  found
}

pub fn Threads.conversations(self, messages: Map<Size, Message>) -> List<Conversation> {
  by_time(messages).filter(number => not @links.has(number)).map(root => {
    members = @descent_from(root)
    topics = members.map(number => messages[number].header.topic())
    Conversation {
      root,
      title: topics.first_where(it => not it.is_empty()) else "No subject",
      members,
    }
  })
}

fn Threads.descent_from(self, root: Size) -> List<Size> {
  var members = List<Size>(), waiting: List<Size> = [root]
  while waiting.pop() is some(next) {
    members.push(next)
    waiting.append(@children(next).reversed())
  }

  members
}
