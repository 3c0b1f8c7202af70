import ../helpers/spellings { zone_spellings }

fn fields_in(text: Str) -> (Header, Int)? { read_fields(text.lines().map(line => "{line}")) }

test "a block of fields is read up to the first line of text" {
  (header, used) = fields_in("""
    *From:* Ann Lee <ann@a.example>
    Sent: Tuesday, March 4, 2025 2:05 PM
    To: Bo Kim <bo@b.example>, Cy Ray <
    cy@c.example>
    CC: Di Fox
    Subject: RE: Fwd: Bolts: the order
    Attachments: a, b.pdf; c.xlsx
    Note: don't ship
    """)
    else panic("that's a header")
  expect used == 7
  expect header.people().map(person => person.short()) == ["Ann Lee", "Bo Kim", "Cy Ray", "Di Fox"]
  expect header.to[1].address == "cy@c.example"
  expect header.when() == "Mar 4, 2025 at 2:05 PM"
  expect header.topic() == "Bolts: the order" and header.is_reply() and not header.is_forward()
  expect header.attachments == ["a, b.pdf", "c.xlsx"]
}

expect fields_in("From: Ann\n\nTo: Bo\n\nSubject: Bolts\n\nDate: not set yet")?.1 == 5
expect fields_in("From: Seattle\nTo: Boston") is none
expect fields_in("From: Ann\nSubject: Bolts\n  An indented first line.")?.1 == 2
expect fields_in("From: Ann\nDate: mardi 4 mars")?.0.when() == "mardi 4 mars"

test "an attribution gives a sender and a time" {
  header = parse_attribution(
    each(
      "On Tue, Mar 4, 2025 at 2:05 PM Ann Lee <ann@a.example> wrote:",
      "On Mar 4, 2025, at 14:05, Ann Lee <4ann@a.example> wrote:",
      "On Tue, 4 Mar 2025 14:05:00 -0800, Ann Lee wrote:",
      "On Tue Mar 4 14:05:00 2025, Ann Lee wrote:",
      `On 3/4/25, 2:05 PM, "Ann Lee" <ann@a.example> wrote:`,
    )
  ) else panic("that's an attribution")
  expect (header.sender.name, header.when()) == ("Ann Lee", "Mar 4, 2025 at 2:05 PM")
}

test "an attribution's time ends where its sender begins" {
  time = each("Tue, Mar 4, 2025 at 2:05 PM", "4 Mar 2025, at 14:05:31", "3/4/25, 2:05 PM")
  zone = each(zone_spellings.filter(it => it.words().list().size <= 1))
  name = each("Ann Lee", "3M Sales", "Plant 2 Manager", "Route 66", "Ann Lee 3rd")
  line = "On {time}{zone}{each(",", "")} {name}{each("", " <a@a.example>")} wrote:"
  header = parse_attribution(line) else panic("that's an attribution")
  expect (header.sender.name, header.when()) == (name, "Mar 4, 2025 at 2:05 PM")
}

expect parse_attribution("On reflection, this is what he wrote:") is none

type Meaning = nothing | reply | forward

table Mark       | text: Str    | meaning: Meaning {
  reply          | "RE:"        | :reply
  forward        | "FW:"        | :forward
  long_forward   | "Fwd:"       | :forward
  external       | "[EXTERNAL]" | :nothing
  mixed_external | "[External]" | :nothing
  short_external | "[EXT]"      | :nothing
  small_external | "[ext]"      | :nothing
}

test "no run of tags and prefixes changes a topic, or hides a reply or a forward" (
  marks: List<(Mark, Bool)>,
) {
  topic = each("Bolts", "", "[Legal] Bolts", "[EXTRA] Bolts", "Bolts [EXT]", "Note: bolts")
  lead = marks.map(((mark, is_spaced)) => "{mark.text}{if is_spaced { " " } else { "" }}").join("")
  header = Header { subject: lead + topic }
  meaning = marks.map(it => it.0.meaning).first_where(it => it != :nothing) else :nothing
  expect header.topic() == topic
  expect (header.is_reply(), header.is_forward()) == (meaning == :reply, meaning == :forward)
}
