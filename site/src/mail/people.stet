// The people on an email, whom each mail program spells in its own way.

import ./entries { author_entries, recipient_entries }
import ./names { Name }
import ./tokens {
  Bracket, Locator, addresses_in, brackets_in, has_address, sole_locator, tokens_of,
}

const wrapping = ascii_set(" \t\"',")

// A quotation often gives only a name or only an address, so either may be empty. Exchange can put
// a path such as /O=ACME/CN=ALEE in place of the address, which is shown but never compared.
pub data Person { name: Text = "", address: Text = "", path: Text = "" }

pub fn Person.is_known(self) -> Bool { not @name.is_empty() or not @address.is_empty() }

pub fn Person.short(self) -> Text {
  if not @name.is_empty() { @name } else if @is_known() { @address } else { "Unknown sender" }
}

pub fn Person.full(self) -> Text {
  detail = @address_or_path()
  if detail.is_empty() or detail == @short() { @short() } else { "{@name} <{detail}>" }
}

pub fn Person.address_or_path(self) -> Str {
  if @address.is_empty() { @path } else { @address }
}

// Addresses decide where there are two, since different people can share a name.
pub fn Person.is_same(self, other: Person) -> Bool {
  if not @address.is_empty() and not other.address.is_empty() { return @address == other.address }
  @is_known() and other.is_known() and @compared_name().is_same(other.compared_name())
}

// Whether something that both give shows that they're two people.
pub fn Person.contradicts(self, other: Person) -> Bool {
  if not @address.is_empty() and not other.address.is_empty() { return @address != other.address }
  @compared_name().contradicts(other.compared_name())
}

// Whether this is the one person whom all of these name. A bare name is the same as each of two
// namesakes, and mustn't make them one.
pub fn Person.fits(self, spellings: [Person]) -> Bool {
  spellings.any(it => @is_same(it)) and not spellings.any(it => @contradicts(it))
}

// Those of these people whom a list lacks. Each of its entries stands for just one person, so a
// bare name doesn't do for two namesakes.
pub fn absent_from(list: [Person], people: [Person]) -> List<Person> {
  claim every person in people { result.has(person) or is_named_in(list, person) }

  if list == people { return [] }
  var found = Set<Person>()
  for candidates in candidates_for(list, people).sorted_by(it => it.size) {
    invariant every it in found { is_named_in(list, it) }

    var spellings = List<Person>()
    for person in candidates {
      invariant every it in spellings { candidates.has(it) }

      if not found.has(person) and not spellings.any(it => it.contradicts(person)) {
        spellings.push(person)
      }
    }

    found.extend(spellings)
  }

  Set.of(people).keys().filter(person => not found.has(person))
}

pub spec fn is_named_in(list: [Person], person: Person) -> Bool {
  opaque
  any entry in list { entry == person or entry.is_same(person) }
}

// For each entry, the people whom it could name. Their stems are far quicker to compare.
fn candidates_for(list: [Person], people: [Person]) -> List<List<Person>> {
  claim every candidates in result {
    every person in candidates { is_named_in(list, person) }
  }

  stemmed = people.map(person => (person, person.compared_name().stem()))
  list.map(entry => {
    stem = entry.compared_name().stem()
    near = stemmed.filter(
      it => it.1 == stem or (it.0.address == entry.address and not entry.address.is_empty())
    )
    near.map(it => it.0).filter(person => entry.is_same(person))
  })
}

fn Person.compared_name(self) -> Name {
  Name(if @name.is_empty() { @address.cut('@').0 } else { @name })
}

// The people in To, Cc or Bcc.
pub fn parse_people(list: Str) -> List<Person> {
  recipient_entries(list).flat_map(entry => people_in(entry)).filter(person => person.is_known())
}

// The people in a From line. There's always a first, who may be unknown.
pub fn parse_authors(line: Str) -> List<Person> {
  author_entries(line).flat_map(entry => people_in(entry))
}

// No address is lost. An entry names one person, but a stray quote or bracket can leave other
// addresses in it, and each of those is someone with no name.
fn people_in(entry: Str) -> List<Person> {
  person = parse_person(entry)
  if entry.count("@") == person.address.count("@") { return [person] }
  kept = Set.of(addresses_in("{person.name} {person.address} {person.path}"))
  others = Set.of(addresses_in(entry)).keys().filter(address => not kept.has(address))
  [person] + others.map(address => Person { address })
}

// Reads a name, an address, or a name and then an address or a path in angle or square brackets.
// An address can do without them if it's the last word.
pub fn parse_person(entry: Str) -> Person {
  from = enclosed_name_end(entry)
  rest = entry[from..].replace("[mailto:", "<").replace("<mailto:", "<")

  // Angle brackets count before square ones, unless they hold neither an address nor a path.
  brackets = brackets_in(rest).sorted_by(it => (it.locator == :angled, it.is_square))
  (path_at, path) = first_of(brackets, it => it == :path) else (rest.size, "")
  (address_at, written) =
    first_of(brackets, it => it != :path) else find_last_word(rest) else (rest.size, "")

  before = entry[..from] + rest[..min(path_at, address_at)]
  name = before.trim_chars(wrapping)
  is_bare = written.is_empty() and sole_locator(name) == :address
  address = (if is_bare { name } else { written }).lower_ascii()

  // A path that stands alone serves as the name, since an unknown sender would match anyone.
  if name.is_empty() and address.is_empty() { return Person { name: path, path } }
  Person { name: if name.lower_ascii() == address { "" } else { name }, address, path }
}

// Where the first such bracket opens, and what it holds.
fn first_of(brackets: [Bracket], is_wanted: fn(Locator) -> Bool) -> (Int, Str)? {
  found = try brackets.first_where(it => is_wanted(it.locator))
  (found.at, found.text)
}

// What's in quotes or round brackets before an address is only a name, even if it has another.
fn enclosed_name_end(text: Str) -> Int {
  if not text.has('"') and not text.has('(') { return 0 }
  tokens = tokens_of(text)
  first = tokens.find_where(it => it[0] is '<' | '[' and has_address(it)) else return 0
  last = tokens[..first].find_last_where(it => it[0] is '"' | '(' and it.size > 1) else return 0
  tokens[..=last].sum(it => it.size)
}

// Where the last word begins and what it is, if it's an address and has other words before it.
fn find_last_word(text: Str) -> (Int, Str)? {
  (before, some(word)) = text.trim_chars(wrapping).cut_last(' ') else return none
  if addresses_in(word) != [word.lower_ascii()] or has_address(before) { return none }
  (text.cut_last_text(word).0.size, word)
}

pub fn short_names(people: [Person]) -> Text { people.map(person => person.short()).join(", ") }

pub fn full_names(people: [Person]) -> Text { people.map(person => person.full()).join("; ") }
