// Helpers that write the emails of the tests on boilerplate.
import ../mail/asides { Switch }
import ../mail/document { Document }
import ../case/case { Case }
import ./piles { ann_lee, bo_kim, cy_fox, note, notice }

// Ann's email, or a quotation of it.
pub fn bolts(text: Str = "Hold the bolts.") -> Text {
  note(ann_lee, "9:07 AM", text, fields: "To: {bo_kim}\nSubject: Bolts")
}

// Bo's reply.
pub fn reply(quotation: Str = bolts()) -> Text {
  note(bo_kim, "11:00 AM", "Shipping now.", fields: "To: {ann_lee}\nSubject: RE: Bolts") + quotation
}

pub fn lunch(footer: Str = notice) -> Text {
  "From: {cy_fox}\nSent: March 4, 2025 9:00 AM\nTo: {bo_kim}\nSubject: Lunch\n\nLunch is at noon.{footer}\n"
}

pub fn parking() -> Text {
  "From: Di Ray\nSent: March 4, 2025 9:30 AM\nTo: {bo_kim}\nSubject: Lot\n\nThe lot is closed.{notice}\n"
}

// Three emails that end with the notice, and a reply that quotes only a withheld follow-up.
pub fn with_follow_up(text: Str = "Release them today.{notice}") -> List<Text> {
  withheld = note(ann_lee, "10:07 AM", text, fields: "To: {bo_kim}\nSubject: RE: Bolts")
  [bolts(text: "Hold the bolts.{notice}"), reply(quotation: withheld), lunch(), parking()]
}

pub const notice_switch = Switch.phrase(notice.trim())
pub const banner = "CAUTION: This email came from outside the firm."

pub const asked = "Don't ship. Ask cy@bolt.example"

pub const asked_again =
  "Don’t ship. Ask cy@bolt.example<mailto:cy@bolt.example>\n[cid:image001.png@01DB8C3A]"

// The emails are labeled A, B and so on, and after Z by number.
pub fn documents_of(texts: List<Text>) -> Map<Text, Document> {
  documents = List.filled_by(texts.size, i => Document { label: label_of(i), text: texts[i] })
  Map.of(documents, document => (document.label, document))
}

fn label_of(i: Int) -> Text {
  if i < 26 { "{Char('A' + u8(i))}" } else { "{i}" }
}

pub fn case_with(texts: List<Text>, on: List<Switch>) -> Case {
  Case.of(documents_of(texts), on: on)
}
