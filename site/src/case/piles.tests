// Helpers that write small piles of email for tests. Everything is sent on March 3, 2025.
import ../mail/document { Document }
import ../mail/email { Email }
import ./matching

// One message, which quotes any that are joined on after it.
pub fn note(sender: Str, clock: Str, text: Str, fields: Str = "Subject: Bolts") -> Text {
  "From: {sender}\nSent: March 3, 2025 {clock}\n{fields}\n\n{text}\n\n"
}

// The emails are labeled E0, E1 and so on.
pub fn pile(texts: List<Text>) -> List<Email> {
  List.filled_by(texts.size, i => Document { label: "E{i}", text: texts[i] }.read("e{i}"))
}

pub fn matched_pile(texts: List<Text>) -> List<Email> {
  var emails = pile(texts)
  matching.identify(edit emails)
  emails
}
