fn fields_in(text: Str) -> (Header, Int)? { read_header(text.lines().map(line => "{line}")) }

test "a block of fields is read up to the first line of text" {
  (header, used) = fields_in("""
    *From:* Ann Lee <ann@a.example>
    Sent: Tuesday, March 4, 2025 2:05 PM
    To: Bo Kim <bo@b.example>, Cy Ray <
    cy@c.example>
    CC: Di Fox
    Subject: RE: Fwd: Bolts: the order
    Attachments: a, b.pdf; c.xlsx
    Note: don't ship
    """)
    else panic("that's a header")
  expect used == 7
  expect header.people().map(person => person.short()) == ["Ann Lee", "Bo Kim", "Cy Ray", "Di Fox"]
  expect header.to[1].address == "cy@c.example"
  expect header.when() == "Mar 4, 2025 at 2:05 PM"
  expect header.topic() == "Bolts: the order" and header.is_reply() and not header.is_forward()
  expect header.attachments == ["a, b.pdf", "c.xlsx"]
}

expect fields_in("From: Ann\n\nTo: Bo\n\nSubject: Bolts\n\nDate: not set yet")?.1 == 5
expect fields_in("From: Seattle\nTo: Boston") is none
expect fields_in("From: Ann\nSubject: Bolts\n  An indented first line.")?.1 == 2
expect fields_in("From: Ann\nDate: mardi 4 mars")?.0.when() == "mardi 4 mars"
