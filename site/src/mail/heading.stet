// A header's lines as they're written. Text that only looks like a header is taken for one, and a
// Header leaves some of it out, so this says which of it someone has to read.
import unicode

import ./fields { field_names, parse_field }
import ./header { Header }
import ./people { parse_people }
import ./tokens { has_address }
import ./wording { split_words, wording_of }

// Lines above the first field, such as "Ann Lee wrote:", make one that has no name.
data Field { name: Text, value: Text }

const parsed_fields: List<Text> = [
  "", "from", "sent", "date", "to", "cc", "bcc", "subject", "attachments",
]

const filing_fields: List<Text> = [
  "bates", "custodian", "reply-to", "message-id", "in-reply-to", "references",
]

const long_fields: List<Text> = [
  "", "from", "to", "cc", "bcc", "reply-to", "references", "subject", "attachments",
]

const usual_flags: List<Text> = [
  "", "high", "normal", "low", "personal", "private", "confidential", "company-confidential",
]

// Mail programs write these by themselves, each in its own way.
const routine_words = Set.of(
  """
    {field_names.join(" ").lower_ascii().replace("-", " ")}
    original begin forwarded on at wrote mailto re fw fwd external ext
    january february march april may june july august september october november december
    jan feb mar apr jun jul aug sep sept oct nov dec
    monday tuesday wednesday thursday friday saturday sunday mon tue tues wed thu thur thurs fri sat sun
    am pm utc gmt est edt cst cdt mst mdt pst pdt
    """.words()
    .map(word => "{word}")
)

// Its runs of letters and digits in lower case, apart from routine ones, initials and numbers.
pub fn words_in(heading: Str) -> List<Text> {
  lowered = unicode.lower(heading)
  distinct = Set.of(split_words(lowered).filter(word => word.size > 1 and not word[0].is_digit()))
  distinct.keys().filter(word => not routine_words.has(word)).map(word => "{word}")
}

// The fields that a Header makes no sense of, word for word.
pub fn remarks_in(heading: Str, is_quoted: Bool) -> List<Text> {
  fields_in(heading).filter(field => field.is_remark(is_quoted)).map(field => field.text())
}

// The remarks, and any field of a quotation that has words which the Header left out.
pub fn extra_fields(heading: Str, header: Header, is_quoted: Bool) -> List<Text> {
  people = header.people().map(it => if it.address.has(' ') { it.name } else { it.full() })
  others = [
    header.subject,
    header.when(),
    if header.agents.is_empty() { "" } else { "on behalf of" },
  ]
  shown = Set.of(words_in((people + header.attachments + others).join(" ")))
  extra = fields_in(heading).filter(field => {
    field.is_remark(is_quoted) or (is_quoted and words_in(field.value).any(it => not shown.has(it)))
  })

  extra.map(field => field.text())
}

// An email's own header is expected to say how it was filed, and no quotation repeats that.
fn Field.is_remark(self, is_quoted: Bool) -> Bool {
  if @value.has('\n') and not long_fields.has(@name) { return true }
  if not is_quoted and @hides_later_words() { return true }
  if parsed_fields.has(@name) { return false }
  if filing_fields.has(@name) { is_quoted } else { not usual_flags.has(@value.lower_ascii()) }
}

// Whether it took in a line with words that are in no name or address, which may have been text.
fn Field.hides_later_words(self) -> Bool {
  later = @value.cut('\n').1 else return false
  if @name is "" | "subject" | "attachments" { return false }
  if @name is not "from" | "to" | "cc" | "bcc" {
    return later.words().list().any(word => not has_address(word) and not word.starts_with("<"))
  }

  // The lines under From are read as more of it, or else as recipients.
  listed = parse_people(@value).map(it => "{it.full()} {it.path}").join(" ")
  lacks_words(listed, later)
    or (@name == "from" and lacks_words(Header.from(@value).from_line(), later))
}

fn lacks_words(shown: Str, written: Str) -> Bool {
  kept = Set.of(words_in(shown))
  words_in(written).any(word => not kept.has(word))
}

fn Field.text(self) -> Text {
  label = field_names.first_where(it => it.lower_ascii() == @name) else return wording_of(@value)
  wording_of("{label}: {@value}")
}

fn fields_in(heading: Str) -> List<Field> {
  var fields = List<Field>()
  for line in heading.lines() {
    if line.is_blank() { continue }
    if parse_field(line) is some((name, value)) {
      fields.push(Field { name, value })
    } else if edit fields.last() is some(last) {
      last.value.add("\n{line}")
    } else {
      fields.push(Field { name: "", value: line })
    }
  }

  fields
}
