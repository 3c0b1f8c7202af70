// The ways in which mail programs spell a person, for tests to draw from.

pub table Locator  | text: Str                    | has_address: Bool {
  absent           | ""                           | false
  angled           | " <ADDRESS>"                 | true
  square           | " [ADDRESS]"                 | true
  mailto           | " [mailto:ADDRESS]"          | true
  angled_path      | " </O=ACME, INC./OU=EXCHANGE GROUP (FYDIBOHF23SPDLT)/CN=RECIPIENTS/CN=U1>" | false
  square_path      | " [/o=Acme/ou=Exchange/cn=Recipients/cn=u2@old.example]" | false
  path_and_address | " </o=Acme/cn=u3> [ADDRESS]" | true
}

pub data Spelling {
  is_surname_first: Bool,
  is_in_quotes: Bool,
  has_initial: Bool,
  has_note: Bool,
  locator: Locator,
}

pub data Someone { given: Text, initial: Text, surname: Text, note: Text, address: Text }

pub fn Someone.spelled(self, how: Spelling) -> Text {
  given = if how.has_initial { "{@given} {@initial}" } else { @given }
  var name = if how.is_surname_first { "{@surname}, {given}" } else { "{given} {@surname}" }
  if how.has_note { name.add(" ({@note})") }
  if how.is_in_quotes { name = "\"{name}\"" }
  name + how.locator.text.replace("ADDRESS", @address)
}

// The ways in which they write a time zone after a time.
pub const zone_spellings: List<Text> = [
  "",
  " -0500",
  " EST",
  " UTC",
  " GMT+1",
  " GMT-05:00",
  " UTC+5:30",
  " Eastern Standard Time",
  " GMT Standard Time",
  " W. Europe Daylight Time",
  " (UTC-08:00) Pacific Time (US & Canada)",
  " (UTC+01:00) Amsterdam, Berlin, Bern, Rome",
  " (GMT) Dublin, London",
]

pub table Scrap | text: Str {
  name          | "Bo Kim"
  bare          | " ADDRESS "
  angled        | "<ADDRESS>"
  square        | "[ADDRESS]"
  linked        | "<ADDRESS<mailto:ADDRESS>>"
  mailto        | "[mailto:ADDRESS]"
  path          | "</O=ACME/CN=BKIM>"
  next_line     | "\n Fox"
}

// Each address is different, and none is part of another.
pub fn jumble(scraps: List<(Scrap, u8)>) -> (Text, List<Text>) {
  marks = `<>[]()",;:' `
  var text = "", addresses = List<Text>()
  for i, (scrap, mark) in scraps {
    text.add(scrap.text.replace("ADDRESS", "p{i}@a.example"))
    if scrap.text.contains("ADDRESS") { addresses.push("p{i}@a.example") }
    text.add(if mark % 2 == 0 { " " } else { "{Char(marks[mark / 2 % marks.size])}" })
  }

  (text, addresses)
}
