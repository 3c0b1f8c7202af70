// Writes email as a mail program would, for the invented case and for generated tests.
import unicode/wrapping

import ../mail/document { Document, Fingerprint, digest_of }

const line_width = 72.0

pub data Enclosure { name: Text, contents: Text }

pub data Mail {
  sender: Text,
  to: Text,
  cc: Text = "",
  bcc: Text = "",
  sent: Text,
  subject: Text,
  text: Text,
  files: List<Enclosure> = [],
  quoting: Text = "",
}

pub fn Mail.document(self, label: Str) -> Document {
  Document {
    label,
    text: "{@fields()}\n{@body()}",
    files: @files.map(file => Fingerprint { name: file.name, digest: digest_of(file.contents) }),
  }
}

// As Outlook quotes it, under a header that leaves out the blind copies.
pub fn Mail.quoted(self) -> Text {
  "-----Original Message-----\n{Mail { ..self, bcc: "" }.fields()}\n{@body()}"
}

// As Gmail quotes it, with a mark on each line, and no recipients or subject.
pub fn Mail.marked(self) -> Text {
  "On {@sent}, {@sender} wrote:\n" + @body().lines().map(line => "> {line}").join("\n")
}

fn Mail.fields(self) -> Text {
  fields = [
    ("From", @sender),
    ("Sent", @sent),
    ("To", @to),
    ("Cc", @cc),
    ("Bcc", @bcc),
    ("Subject", @subject),
    ("Attachments", @files.map(file => file.name).join("; ")),
  ]
  fields.filter(it => not it.1.is_empty()).map(((name, value)) => "{name}: {value}\n").join("")
}

fn Mail.body(self) -> Text {
  paragraphs = @text.split_text("\n\n").map(paragraph => {
    words = paragraph.replace("\n", " ")
    wrapping.at_spaces(words, line_width, word => F64(word.char_count())).join("\n")
  })

  "{paragraphs.join("\n\n")}\n\n{@quoting}".trim()
}
