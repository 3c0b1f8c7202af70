// The people on an email, whom each mail program spells in its own way.
import unicode

const wrapping = ascii_set(" \t\"',")

// A quotation often gives only a name or only an address, so either may be empty.
pub data Person { name: Text = "", address: Text = "" }

pub fn Person.is_known(self) -> Bool { not @name.is_empty() or not @address.is_empty() }

pub fn Person.short(self) -> Text {
  if not @name.is_empty() { @name } else if @is_known() { @address } else { "Unknown sender" }
}

pub fn Person.full(self) -> Text {
  if @name.is_empty() or @address.is_empty() { @short() } else { "{@name} <{@address}>" }
}

// Addresses decide where there are two, since different people can share a name.
pub fn Person.is_same(self, other: Person) -> Bool {
  if not @address.is_empty() and not other.address.is_empty() { return @address == other.address }
  @is_known() and other.is_known() and @name_words() == other.name_words()
}

pub fn Person.contradicts(self, other: Person) -> Bool {
  not @address.is_empty() and not other.address.is_empty() and @address != other.address
}

// Whether this is the one person whom all of these name. A bare name is the same as each of two
// namesakes, and mustn't make them one.
pub fn Person.fits(self, spellings: [Person]) -> Bool {
  spellings.any(it => @is_same(it)) and not spellings.any(it => @contradicts(it))
}

// "Reyes, Tomas", "Tomas Reyes" and tomas.reyes@example.com all give the same words.
fn Person.name_words(self) -> List<Text> {
  name = unicode.lower(if @name.is_empty() { @address.cut('@').0 } else { @name })
  words = unicode.split_where(name, c => not unicode.is_letter(c) and not unicode.is_digit(c))
  words.filter(word => not word.is_empty()).map(word => "{word}").sorted()
}

// Reads "Ann Lee <ann@example.com>", "Ann Lee [mailto:ann@example.com]", a name or an address.
pub fn parse_person(text: Str) -> Person {
  plain = text.replace("[mailto:", "<").replace("<mailto:", "<")
  (before, after) = plain.cut('<')
  name = before.trim_chars(wrapping)
  if after is some(rest) {
    address = rest.cut_in(ascii_set("<>]")).0.trim().lower_ascii()
    return Person { name: if name.lower_ascii() == address { "" } else { name }, address }
  }

  if name.has('@') { Person { address: name.lower_ascii() } } else { Person { name } }
}

// Outlook puts semicolons between people, and leaves the comma in "Lee, Ann" unquoted.
pub fn parse_people(text: Str) -> List<Person> {
  entries = if text.has(';') { split_unquoted(text, ';') } else { split_at_commas(text) }
  entries.map(entry => parse_person(entry)).filter(person => person.is_known())
}

fn split_at_commas(text: Str) -> List<Text> {
  var entries = List<Text>()
  for entry in split_unquoted(text, ',') {
    if edit entries.last() is some(last) and is_surname(last) {
      last.add(",{entry}")
    } else {
      entries.push(entry)
    }
  }

  entries
}

fn is_surname(entry: Str) -> Bool { unicode.words(entry).size == 1 and not entry.has('@') }

fn split_unquoted(text: Str, separator: Char) -> List<Text> {
  var entries = List<Text>(), entry = "", is_quoted = false
  for c in text.chars {
    if c == '"' { is_quoted = not is_quoted }
    if c == separator and not is_quoted {
      entries.push(replace(edit entry, ""))
    } else {
      entry.push_char(c)
    }
  }

  entries + [entry]
}

pub fn short_names(people: [Person]) -> Text { people.map(person => person.short()).join(", ") }

pub fn full_names(people: [Person]) -> Text { people.map(person => person.full()).join("; ") }
