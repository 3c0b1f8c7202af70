// An email that was handed over, and the passages that it's made of.
import ./asides { Aside, Switch, is_in_place, remainder }
import ./boilerplate { Boilerplate }
import ./header { Header }
import ./wording { evened, ink, is_wording_of, wording_of }

// What one person wrote in one message, as it appears in one email.
pub type Passage {
  pub readonly header: Header,
  // The lines that were taken for its header, as they're written.
  pub readonly heading: Text,
  pub readonly text: Text,
  // The parts of the text that are set aside as boilerplate. They may overlap.
  pub readonly asides: List<Aside>,
  // The rest of the text with its spacing evened out, since quoting wraps lines anew. Two passages
  // say the same only if this is equal, down to the last comma.
  pub readonly wording: Text,
  // The position of the passage that quotes this one, or none for the email's own text.
  pub readonly quoted_by: Size?,
  pub readonly is_forwarded: Bool,
  // Whether quoted lines came in the middle of it.
  pub readonly is_interleaved: Bool,
  // Passages share this number if they're taken for the same message. See case/matching.
  pub message: Size = 0,
}
  // The rules compare wordings, and the reader sees the text.
  claim is_wording_of(@wording, remainder(@text, @asides))
  claim if @asides.is_empty() { is_wording_of(@wording, @text) }
  claim every aside in @asides { is_in_place(aside, @text) }

// A passage while its lines are still being gathered.
pub data Draft {
  header: Header,
  heading: Text = "",
  text: Text = "",
  quoted_by: Size? = none,
  is_forwarded: Bool = false,
  is_interleaved: Bool = false,
}

pub fn Passage.new(draft: Draft, boilerplate: Boilerplate) -> Passage {
  claim ink(result.text) == ink(draft.text)
  claim result.header == draft.header and result.heading == draft.heading
  claim boilerplate.allows(result.asides)

  proof utf8_chars_trimmed(draft.text, char => not is_blank_char(char))
  text = draft.text.trim()
  asides = boilerplate.find(text)
  Passage {
    header: draft.header,
    heading: draft.heading,
    text,
    wording: wording_of(remainder(text, asides)),
    asides,
    quoted_by: draft.quoted_by,
    is_forwarded: draft.is_forwarded,
    is_interleaved: draft.is_interleaved,
  }
}

// One passage stands in for another only if a reader would see the same characters in both, apart
// from what's set aside.
pub proof fn wordings_hide_nothing(a: Passage, b: Passage) {
  spec (first, second) = (remainder(a.text, a.asides), remainder(b.text, b.asides))
  claim (a.wording == b.wording) == (evened(utf8_chars(first)) == evened(utf8_chars(second)))
  claim if a.wording == b.wording { ink(first) == ink(second) }

  utf8_back(a.wording, b.wording)
}

// The digest is none if the email only lists the file's name, as a pasted one does.
pub data Attachment { name: Text, digest: Text? = none }

// Its own text comes first, and then each passage that it quotes.
pub data Email {
  id: Text,
  label: Text,
  passages: List<Passage>,
  attachments: List<Attachment> = [],
} where passages.size > 0

pub fn Email.header(self) -> read Header { @passages[0].header }

pub fn Email.message(self) -> Size { @passages[0].message }

pub fn Email.is_touched(self) -> Bool { @passages.any(passage => not passage.asides.is_empty()) }

// The switches that touch it, each once.
pub fn Email.switches(self) -> List<Switch> {
  claim every switch: Switch {
    result.has(switch) == any passage in @passages {
      any aside in passage.asides { aside.switch == switch }
    }
  }

  var found = List<Switch>()
  for passage in @passages {
    for aside in passage.asides { found.push_unique(aside.switch) }
  }

  found
}
