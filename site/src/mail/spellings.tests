// The ways in which mail programs spell a person, for tests to draw from.
pub table Locator  | text: Str                    | has_address: Bool {
  absent           | ""                           | false
  angled           | " <ADDRESS>"                 | true
  square           | " [ADDRESS]"                 | true
  mailto           | " [mailto:ADDRESS]"          | true
  angled_path      | " </O=ACME, INC./OU=EXCHANGE GROUP (FYDIBOHF23SPDLT)/CN=RECIPIENTS/CN=U1>" | false
  square_path      | " [/o=Acme/ou=Exchange/cn=Recipients/cn=u2@old.example]" | false
  path_and_address | " </o=Acme/cn=u3> [ADDRESS]" | true
}

pub data Spelling {
  is_surname_first: Bool,
  is_in_quotes: Bool,
  has_initial: Bool,
  has_note: Bool,
  locator: Locator,
}

pub data Someone { given: Text, initial: Text, surname: Text, note: Text, address: Text }

pub fn Someone.spelled(self, how: Spelling) -> Text {
  given = if how.has_initial { "{@given} {@initial}" } else { @given }
  var name = if how.is_surname_first { "{@surname}, {given}" } else { "{given} {@surname}" }
  if how.has_note { name.add(" ({@note})") }
  if how.is_in_quotes { name = "\"{name}\"" }
  name + how.locator.text.replace("ADDRESS", @address)
}

// The ways in which they write a time zone after a time.
pub const zone_spellings: List<Text> = [
  "",
  " -0500",
  " EST",
  " UTC",
  " GMT+1",
  " GMT-05:00",
  " UTC+5:30",
  " Eastern Standard Time",
  " GMT Standard Time",
  " W. Europe Daylight Time",
  " (UTC-08:00) Pacific Time (US & Canada)",
  " (UTC+01:00) Amsterdam, Berlin, Bern, Rome",
  " (GMT) Dublin, London",
]
