// One line of a header, such as "To: Bo Kim".
import unicode

// Only these count as fields, so that an opening line such as "Note: don't ship" stays in the text.
pub const field_names: List<Text> = [
  "Bates", "From", "Sent", "Date", "To", "Cc", "Bcc", "Reply-To", "Subject", "Attachments",
  "Importance", "Sensitivity", "Custodian", "Message-ID", "In-Reply-To", "References",
]

pub fn is_field_name(name: Str) -> Bool {
  field_names.any(known => known.bytes.equals_no_case_ascii(name))
}

// Gmail turns Outlook's bold names into "*From:*".
pub fn parse_field(line: Str) -> (Text, Text)? {
  (before, some(value)) = line.cut(':') else return none
  name = before.trim().trim_prefix("*")
  if not is_field_name(name) { return none }
  (name.lower_ascii(), unicode.trim(value.trim_prefix("*")))
}

pub fn is_list(name: Str) -> Bool { name is "to" | "cc" | "bcc" }

pub fn is_indented(line: Str) -> Bool { line.get(0) is some(' ' | '\t') and not line.is_blank() }
