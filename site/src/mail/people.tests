import ../helpers/spellings { Someone, Spelling }

const ann = Person { name: "Ann Lee", address: "ann.lee@a.example" }

expect parse_person(`"Ann Lee" <Ann.Lee@A.example>`) == ann
expect parse_person("Ann Lee [mailto:ann.lee@a.example]") == ann
expect parse_person("Ann Lee <ann.lee@a.example<mailto:ann.lee@a.example>>") == ann
expect parse_person("Ann Lee ann.lee@a.example") == ann
expect parse_person("").short() == "Unknown sender"

fn names_in(text: Str) -> List<Text> { parse_people(text).map(person => person.short()) }

expect names_in(`"Lee, Ann" <a@a.example>, bo@b.example, Cy Ray`)
  == ["Lee, Ann", "bo@b.example", "Cy Ray"]

expect names_in("Lee, Ann; Ray, Cy;") == ["Lee, Ann", "Ray, Cy"]
expect names_in("Lee, Ann") == ["Lee, Ann"]
expect names_in(" ").is_empty()
expect names_in("Room 10:30 <r@r.example>") == ["Room 10:30"]
expect names_in("De Luca, Maria <m@a.example>, Bo Kim;") == ["De Luca, Maria", "Bo Kim"]
expect names_in("Ann Lee\nLegal: Bo Kim, Cy Ray;") == ["Ann Lee", "Bo Kim", "Cy Ray"]
expect names_in("Bo <b@b.example> (Legal), b@b.example <b@b.example>") == ["Bo", "b@b.example"]
expect names_in(`"Bo <b@b.example>, Cy <c@c.example>`) == ["Bo", "Cy"]
expect names_in(`"Bo <b@b.example>, Cy <c@c.example>"`) == ["Bo", "c@c.example"]
expect names_in("Fox< ([mailto:b@b] c@c Fox)</O=ACME>").has("c@c")

expect parse_people(`"[mailto:a@a] [mailto:b@b]"<c@c<mailto:c@c>>`)
  == [Person { name: "[mailto:a@a] [mailto:b@b]", address: "c@c" }]

test "a person is recognized however they are spelled" {
  expect ann.is_same(parse_person(each("LEE, Ann", "ann.lee@a.example", "A. <ann.lee@a.example>")))
  expect parse_person("Ann Lee").is_same(parse_person("ann.lee@a.example"))
}

expect not ann.is_same(parse_person("Ann Lee <ann@home.example>"))
expect not Person {}.is_same(Person {})

test "two spellings are one person unless something that both give differs" (
  a: Spelling,
  b: Spelling,
) {
  one = Someone {
    given: "Ann",
    initial: "M.",
    surname: each("Lee", "O'Day"),
    note: "Quality",
    address: "ann@a.example",
  }

  other = each(
    one,
    Someone { ..one, given: "Amy" },
    Someone { ..one, initial: "K." },
    Someone { ..one, surname: "Day" },
    Someone { ..one, note: "Sales" },
    Someone { ..one, address: "ann@b.example" },
  )
  is_one_person = if a.locator.has_address and b.locator.has_address {
    one.address == other.address
  } else {
    (one.given, one.surname) == (other.given, other.surname)
      and (one.initial == other.initial or not a.has_initial or not b.has_initial)
      and (one.note == other.note or not a.has_note or not b.has_note)
  }

  expect parse_person(one.spelled(a)).is_same(parse_person(other.spelled(b))) == is_one_person
}

fn are_one(a: Str, b: Str) -> Bool { parse_person(a).is_same(parse_person(b)) }

test are_one {
  "Lee Ann M", "Ann M. Lee"                => true
  "ann.lee@a.example", "Lee, Ann M."       => true
  "</O=ACME/CN=ALEE>", "[/o=acme/cn=alee]" => true
  "</O=ACME/CN=ALEE>", "</O=ACME/CN=BKIM>" => false
  "Ann M. K. Lee", "Ann M. Lee"            => false
  "Lee, A.", "Lee"                         => false
  "Ann L.", "Ann"                          => false
  "Ann Marie Lee", "Ann Lee"               => false
  "Ann Lee [Quality]", "Ann Lee"           => false
  `"Ann Lee [ann@a.example]" <ann@b.example>`, "ann@a.example" => false
}

expect parse_person("Lee, Ann M. (Quality) </O=Acme/CN=ALEE>").full()
  == "Lee, Ann M. (Quality) </O=Acme/CN=ALEE>"

expect names_in("</O=ACME/CN=ALEE>, Bo Kim") == ["/O=ACME/CN=ALEE", "Bo Kim"]
expect names_in("Ann Lee <a@a.example; Bo Kim <b@b.example>") == ["Ann Lee", "Bo Kim"]
expect names_in("Ann Lee (Quality; Bo Kim (Sales)") == ["Ann Lee (Quality", "Bo Kim (Sales)"]

table Scrap | text: Str {
  name      | "Ann"
  initial   | " É"
  dotted    | "İ"
  address   | "a@b"
  path      | "/O="
}

test "anyone who is read from a header is the same as themselves" (
  scraps: List<(Scrap, u8)>,
  tail: Text,
) {
  marks = `<>[]()",;.'_- `
  text = scraps.map(((scrap, at)) => "{scrap.text}{Char(marks[at % marks.size])}").join("") + tail
  expect parse_people(text).all(person => person.fits([person]))
}
