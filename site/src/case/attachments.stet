// Follows an attachment from one message to the others that carry it.
import ../mail/email { Attachment }
import ./case { Case }

// How two messages' files compare, from the closest match down.
pub table FileMatch | label: Str {
  same_file         | "Same file"
  different_file    | "Same name, different contents"
  same_name         | "Same name, contents not compared"
}

pub data Share { name: Text, message: Size, file_match: FileMatch }

// Includes those that only a quotation's header names.
pub fn files_of(case: Case, message: Size) -> List<Attachment> {
  sources = case.messages[message].sources
  var files = List<Attachment>()
  for place in sources.originals() {
    for file in case.emails[place.email].attachments { files.push_unique(file) }
  }

  for place in sources.quotations() {
    for name in place.passage(case.emails).header.attachments {
      if not files.any(file => file.name == name) { files.push(Attachment { name }) }
    }
  }

  files
}

pub fn shares_of(case: Case, message: Size) -> List<Share> {
  var shares = List<Share>()
  for file in files_of(case, message) {
    for other, _ in case.messages {
      if other == message { continue }
      matches = files_of(case, other).filter_map(theirs => compare(file, theirs))
      file_match = matches.min_by(it => Int(it)) else continue
      shares.push(Share { name: file.name, message: other, file_match })
    }
  }

  shares
}

fn compare(a: Attachment, b: Attachment) -> FileMatch? {
  can_compare = a.digest is not none and b.digest is not none
  if can_compare and a.digest == b.digest { return :same_file }
  if a.name != b.name { return none }
  if can_compare { :different_file } else { :same_name }
}
