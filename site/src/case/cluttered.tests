// Helpers that write the emails of the tests on boilerplate.
import ../mail/asides { Switch }
import ../mail/document { Document }
import ./case { Case }
import ./piles { ann_lee, bo_kim, note }

// Ann's email, or a quotation of it.
pub fn bolts(text: Str = "Hold the bolts.") -> Text {
  note(ann_lee, "9:07 AM", text, fields: "To: {bo_kim}\nSubject: Bolts")
}

// Bo's reply.
pub fn reply(quotation: Str = bolts()) -> Text {
  note(bo_kim, "11:00 AM", "Shipping now.", fields: "To: {ann_lee}\nSubject: RE: Bolts") + quotation
}

pub const asked = "Don't ship. Ask cy@bolt.example"
pub const asked_again =
  "Don’t ship. Ask cy@bolt.example<mailto:cy@bolt.example>\n[cid:image001.png@01DB8C3A]"

// The emails are labeled A, B and so on.
pub fn documents_of(texts: List<Text>) -> Map<Text, Document> {
  documents = List.filled_by(texts.size, i => Document { label: "{Char('A' + u8(i))}", text: texts[i] })
  Map.of(documents, document => (document.label, document))
}

pub fn case_with(texts: List<Text>, on: List<Switch>) -> Case { Case.of(documents_of(texts), on: on) }
