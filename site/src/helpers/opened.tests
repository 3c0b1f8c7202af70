// Helpers that take emails in as the page does, and read back what the paralegal is told.
import ../mail/document { Document }
import ../mail/intake { read_documents }
import ../case/case { Case }
import ../case/chronology { chronology }
import ./piles { read_columns }

// The emails are labeled A, B, C and so on. The first is a file with this name, or else is pasted.
pub fn opened(texts: List<Text>, name: Str = "") -> Case {
  Case(List.filled_by(texts.size, i => {
    [document] = read_documents(texts[i], if i == 0 { name } else { "" }) else panic("it's one")
    Document { ..document, label: "{Char('A' + u8(i))}" }.read("e{i}")
  }))
}

// These cells of each row of the chronology, with a bar between them.
pub fn cells(case: Case, titles: [Str]) -> List<Text> { read_columns(chronology(case), titles) }
