// An email that was handed over, and the passages that it's made of.
import unicode

import ./header { Header }

// What one person wrote in one message, as it appears in one email.
pub data Passage {
  header: Header,
  text: Text,
  // The text with its spacing evened out, since quoting wraps lines anew. Two passages say the
  // same only if this is equal, down to the last comma.
  wording: Text,
  // The position of the passage that quotes this one, or none for the email's own text.
  quoted_by: Size? = none,
  is_forwarded: Bool = false,
  // Whether quoted lines came in the middle of it.
  is_interleaved: Bool = false,
  // Passages share this number if they're taken for the same message. See case/matching.
  message: Size = 0,
}

// The digest is none if the email only lists the file's name, as a pasted one does.
pub data Attachment { name: Text, digest: Text? = none }

// Its own text comes first, and then each passage that it quotes.
pub data Email {
  id: Text,
  label: Text,
  passages: List<Passage>,
  attachments: List<Attachment> = [],
} where passages.size > 0

pub fn Email.header(self) -> read Header { @passages[0].header }

pub fn Email.message(self) -> Size { @passages[0].message }

pub fn wording_of(text: Str) -> Text { unicode.words(text).map(word => "{word}").join(" ") }
