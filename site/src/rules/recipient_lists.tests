// Who received an email can decide privilege, so nobody may drop out of a list.
import ../mail/people { full_names }
import ../case/verdicts { verdicts_of }
import ../helpers/emails { as_sent, bo_kim, cy_fox, from_ann, from_bo }
import ../helpers/piles { cells, findings_in, taken_in }
import ../helpers/spellings { Scrap, Someone, Spelling, jumble }

test "an email is read for a recipient whom its quotation leaves out, however it lists them" {
  (email, name) = each(
    (as_sent(from_ann(to: "Legal: {bo_kim}, {cy_fox};")), "a.eml"),
    (as_sent(from_ann(to: "{bo_kim}, {cy_fox}, undisclosed-recipients:;")), "a.eml"),
    (from_ann(to: "Legal: {bo_kim}, {cy_fox};"), "a.eml"),
    (from_ann(to: "{bo_kim}, {cy_fox};"), ""),
    (from_ann(to: "{bo_kim}\n  {cy_fox}"), ""),
    (from_ann(to: "{bo_kim}\n{cy_fox}"), ""),
  )
  case = taken_in([email, from_bo() + from_ann()], name: name)
  expect cells(case, ["To"])[0] == "{bo_kim}; {cy_fox}"
  expect findings_in(case) == "2 messages: 0 missing, 0 altered. Read A B"
  expect verdicts_of(case)[0].why(case) == "A quotation in B leaves out {cy_fox}"
}

expect cells(taken_in([from_ann(to: "Kim, Bo; Fox, Cy")]), ["To"]) == ["Kim, Bo; Fox, Cy"]

test "a name that has an address in it doesn't hide the true one" {
  case = taken_in([from_ann(to: "\"{bo_kim}\" <bo@home.example>")])
  expect cells(case, ["To"]) == ["{bo_kim} <bo@home.example>"]
}

test "a forward's last line of recipients can be wrapped in the middle of a name" {
  forward = from_ann(to: "{bo_kim}, {cy_fox}, Diane\nRay <dray@acme.example>")
    .replace("Subject: Bolts\n", "")
  expect cells(taken_in([from_bo() + forward]), ["To", "Text"])[0]
    == "{bo_kim}; {cy_fox}; Diane Ray <dray@acme.example>|Hold the bolts."
}

table Between | text: Str {
  comma       | ", "
  semicolon   | "; "
  tight       | ","
  comma_break | ",\n"
  both_folded | ";\n\t"
  indented    | "\n  "
  folded      | "\n "
  bare_break  | "\n"
  group       | ", Legal team: "
  next_group  | "; Nobody:; Sales:\n "
}

type Form = pasted | with_id | sent | quoted

// The recipients that are read from this field, as the chronology would give them.
fn read_back(field: Str, list: Str, form: Form) -> Text {
  // Raw email has to indent the rest of a field.
  lines = if form == :sent { list.replace("\n", "\n ").replace("\n  ", "\n ") } else { "{list}" }
  email = from_ann(to: lines).replace("To:", field)
  case = taken_in([
    match form {
      :pasted => email
      :with_id => "Message-ID: <1@a>\n{email}"
      :sent => as_sent(email)
      :quoted => from_bo() + email
    },
  ])
  full_names(case.emails[0].passages[if form == :quoted { 1 } else { 0 }].header.recipients())
}

test "everyone with an address is a recipient, under their own name, whatever comes between" (
  people: List<(Spelling?, Between)>,
  form: Form,
) {
  var list = each("", "Legal: "), expected = List<Text>()
  for i, (drawn, between) in people {
    address = "p{i}@a.example"
    someone = Someone { given: "Bo", initial: "M.", surname: "Kim", note: "QA, East", address }
    if drawn is some(how) and not how.locator.has_address { continue }
    if not expected.is_empty() { list.add(between.text) }
    if drawn is some(how) {
      list.add(someone.spelled(how))
      name = someone.spelled(Spelling { ..how, is_in_quotes: false, locator: :absent })
      expected.push("{name} <{address}>")
    } else {
      list.add(address)
      expected.push(address)
    }
  }

  expect read_back(each("To:", "Cc:", "Bcc:"), list + each("", ";"), form) == expected.join("; ")
}

test "no address is lost from a list, however badly it's written" (
  scraps: List<(Scrap, u8)>,
  form: Form,
) {
  (list, addresses) = jumble(scraps)
  shown = read_back("To:", "Di {list}.", form)
  expect addresses.filter(address => not shown.contains(address)).is_empty()
}
