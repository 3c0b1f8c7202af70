// An email in the form that's saved: as plain text, with a fingerprint in place of each file.
import codec
import json { Json }
import sha256

import ./boilerplate { Boilerplate }
import ./email { Attachment, Email }
import ./header { Header, read_header }
import ./placement { keeps_every_line }
import ./quotes
import ./stamps { lines_above_header }
import ./wording { lines_of }

pub data Fingerprint { name: Text, digest: Text }
pub Fingerprint is Json

// `label` is what people call it: a Bates number, a file's name, or a number that the page gave it.
pub data Document { label: Text, text: Text, files: List<Fingerprint> = [] }
pub Document is Json

pub fn Document.read(self, id: Str, boilerplate: Boilerplate = Boilerplate()) -> Email {
  claim result.id == id and @is_whole_in(result)
  claim every passage in result.passages { boilerplate.allows(passage.asides) }

  lines = lines_of(@text)
  above = lines_above_header(lines)
  (header, used) = read_header(lines[above..]) else (Header {}, 0)
  var attachments = @files.map(file => Attachment { name: file.name, digest: file.digest })
  for name in header.attachments {
    if not @files.any(file => file.name == name) { attachments.push(Attachment { name }) }
  }

  passages = quotes.split(header, lines, header_size: above + used, boilerplate: boilerplate)
  Email { id, label: @label, passages, attachments }
}

// The email has every line of the document, and every file that it carries or its header names.
pub spec fn Document.is_whole_in(self, email: Email) -> Bool {
  opaque
  email.label == @label
    and keeps_every_line(email.passages, @text.lines())
    and (every file in @files {
      email.attachments.has(Attachment { name: file.name, digest: file.digest })
    })
    and every name in email.header().attachments {
      any file in email.attachments { file.name == name }
    }
}

// The same document always gets the same id, so adding it twice can be noticed.
pub fn Document.id(self) -> Text { digest_of(json.encode(self)).first_bytes(20) }

pub fn digest_of(bytes: [u8]) -> Text { codec.hex(sha256.sha256(bytes)) }
