// Helpers that take emails in as the page does, and read back what the paralegal is told.
import ../mail/document { Document }
import ../mail/intake { read_documents }
import ../case/case { Case }
import ../case/chronology { chronology }
import ./piles { ann_lee, bo_kim, cy_fox, note, read_columns }

// The emails are labeled A, B, C and so on. The first is a file with this name, or else is pasted.
pub fn opened(texts: List<Text>, name: Str = "") -> Case {
  Case(List.filled_by(texts.size, i => {
    [document] = read_documents(texts[i], if i == 0 { name } else { "" }) else panic("it's one")
    Document { ..document, label: "{Char('A' + u8(i))}" }.read("e{i}")
  }))
}

// These cells of each row of the chronology, with a bar between them.
pub fn cells(case: Case, titles: [Str]) -> List<Text> { read_columns(chronology(case), titles) }

pub fn hold(
  sender: Str = ann_lee,
  to: Str = bo_kim,
  subject: Str = "Bolts",
  text: Str = "Hold the bolts.",
) -> Text {
  note(sender, "9:07 AM", text, fields: "To: {to}\nSubject: {subject}")
}

// The same email as a mail program sends it.
pub fn as_sent(email: Str) -> Text { "MIME-Version: 1.0\n{email.replace_first("Sent:", "Date:")}" }

pub fn bo_answers(quotation: Str = hold()) -> Text {
  note(bo_kim, "11:00 AM", "Shipping now.", fields: "To: {ann_lee}\nSubject: RE: Bolts") + quotation
}

pub fn cy_answers(sender: Str = ann_lee) -> Text {
  note(cy_fox, "11:30 AM", "Noted.", fields: "To: {ann_lee}\nSubject: RE: Bolts")
    + "On Mon, Mar 3, 2025 at 9:07 AM {sender} wrote:\n> Hold the bolts.\n"
}
