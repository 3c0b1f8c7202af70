// What a subject says, apart from its spacing and the RE:, FW: or tags in front of it.
part of header

const forward_prefixes: List<Text> = ["fw", "fwd"]
const reply_prefixes: List<Text> = ["re"]
const all_prefixes = forward_prefixes + reply_prefixes
const external_tags: List<Text> = ["[external]", "[ext]"]

// The subject is shown as it's written, and compared with each run of spacing as one space.
pub fn Header.compared_subject(self) -> Text { wording_of(@subject) }

pub fn Header.is_forward(self) -> Bool { forward_prefixes.has(prefix_of(@compared_subject())) }

pub fn Header.is_reply(self) -> Bool { reply_prefixes.has(prefix_of(@compared_subject())) }

// The subject, without any "Re:", "Fwd:" or "[EXTERNAL]" in front of it.
pub fn Header.topic(self) -> Text { topic_of(@compared_subject()) }

fn topic_of(subject: Str) -> Text {
  var rest = subject
  while rest.has(':') and all_prefixes.has(prefix_of(rest)) { rest = rest.cut(':').1 else "" }

  untagged(rest)
}

// Subjects that differ only in spacing have one topic.
pub proof fn spacing_makes_no_topic(a: Header, b: Header) {
  require evened(utf8_chars(a.subject)) == evened(utf8_chars(b.subject))
  claim a.topic() == b.topic()

  utf8_back(a.compared_subject(), b.compared_subject())
}

fn prefix_of(subject: Str) -> Text {
  if untagged(subject).cut(':') is (prefix, some(_)) { prefix.trim().lower_ascii() } else { "" }
}

fn untagged(subject: Str) -> Str {
  var rest = subject.trim()
  while external_tags.first_where(it => it.bytes.equals_no_case_ascii(rest.first_bytes(it.size)))
      is some(tag) {
    rest = rest[tag.size..].trim()
  }

  rest
}
