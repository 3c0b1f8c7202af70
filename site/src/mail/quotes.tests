import unicode/wrapping

import ./people { Person }

fn passages_in(body: Str) -> List<Passage> {
  split(Header { sender: Person { name: "Me" } }, body.lines().map(line => "{line}"))
}

fn outline(body: Str) -> List<Text> {
  passages_in(body).map(it => "{it.header.sender.short()} in {it.quoted_by else 0}: {it.wording}")
}

test "Outlook's quotations run to the end, each inside the last" {
  expect outline("""
    Fine.

    -----Original Message-----
    From: Bo Kim
    Sent: Tuesday, March 4, 2025 2:05 PM

    Ship it?
    ________________________________
    From: Ann Lee
    Sent: Monday, March 3, 2025 9:00 AM

    It's ready.
    ---
    Ann
    """)
    == ["Me in 0: Fine.", "Bo Kim in 0: Ship it?", "Ann Lee in 1: It's ready. --- Ann"]
}

test "answers between quoted lines belong to the one who answers" {
  expect outline("""
    On Tue, Mar 4, 2025 at 2:05 PM Bo Kim <
    bo@b.example> wrote:
    > Is it safe?

    No. It reads
    >5 ppm.

    > On Mar 3, 2025, Ann Lee wrote:
    >> It's ready.
    > Can we ship?
    Never.
    """)
    == [
      "Me in 0: No. It reads >5 ppm. Never.",
      "Bo Kim in 0: Is it safe? Can we ship?",
      "Ann Lee in 1: It's ready.",
    ]
}

test "Apple Mail puts its headers inside the marks" {
  body = """
    Begin forwarded message:

    > From: Bo Kim <bo@b.example>
    > Date: March 4, 2025 at 2:05:31 PM PST
    >
    > Look.
    >> On Mar 3, 2025, at 9:00 AM, Ann Lee <ann@a.example> wrote:
    >>
    >> It's ready.
    """
  expect outline(body) == ["Me in 0: ", "Bo Kim in 0: Look.", "Ann Lee in 1: It's ready."]
  expect passages_in(body).map(it => it.is_forwarded) == [false, true, false]
}

expect outline("On Mar 3, 2025 at 9:00 AM Ann van Lee <\n/O=ACME/CN=ALEE> wrote:\n> No.")[1]
  == "Ann van Lee in 0: No."

expect outline("> Ready?\nYes.") == ["Me in 0: Yes.", "Unknown sender in 0: Ready?"]
expect outline("Look what she wrote:\n> No.")[0] == "Me in 0: Look what she wrote:"
expect outline("On March 3, 2025, Inspector Ray wrote:\nIt leaks.").size == 1

fn wrapped(text: Str, width: Int) -> Text {
  lines =
    text.lines().map(line => wrapping.at_spaces(line, F64(width), it => F64(it.size)).join("\n"))
  lines.join("\n")
}

fn meaning(body: Str) -> List<(Header, Text)> {
  passages_in(body).map(it => (it.header, it.wording))
}

test "the width at which a quotation was wrapped changes neither its header nor its words" (
  people: u8,
  words: u8,
) {
  names = List.filled_by(1 + people % 20, i => "Person{i} van Dyke <p{i}@a.example>").join("; ")
  subject = "Subject: RE:{" more bolts".repeat(words % 11)}"
  fields = each(
    "To: {names}\nCc: {names}\n{subject}",
    "{subject}\nTo: {names}\nAttachments:{" a load test.pdf;".repeat(words % 7)} b.pdf",
  )
  body = "Fine.\n\nFrom: Bo Kim\nSent: March 4, 2025 2:05 PM\n{fields}\n\nShip it?"
  expect meaning(wrapped(body, each(72, 76, 78))) == meaning(body)
}

test "nor do the breaks that Gmail puts in an attribution" {
  line =
    "On Tue, Mar 4, 2025 at 2:05 PM Bo Kim <{each("", "\n")}bo@b.example>{each(" ", "\n")}wrote:"
  expect outline("Fine.\n\n{line}\n\n> Ship it?") == ["Me in 0: Fine.", "Bo Kim in 0: Ship it?"]
}

test "text that comes straight under a header isn't taken for the rest of its last line" {
  long = "Results of the load tests on the bolts for the north bridge"
  (last, text) = each(
    ("Subject: Bolts", "Approved.\n\nBo"),
    ("Subject: {long} {long}", "Approved.\n\nBo"),
    ("Subject: {long}", "Approved: {long}\nare fine.\n\nBo"),
    ("Subject: {long}", "Approved.\nFrom: Ann\nSubject: Bolts"),
    ("Subject: {long}", "Approved.\n\nBo"),
    ("Subject: {long}", "Approved,\n\nBo"),
    ("To: {long} team", "Approved.\n\nBo"),
  )
  expect passages_in("From: Bo\nSent: March 4, 2025\n{last}\n{text}")[1].text
    .starts_with("Approved")
}

// Each step quotes one more message, in any of the messages that are still open. Apple Mail puts
// the attribution inside the marks.
test "each quotation belongs to the message that it's written in" (steps: List<(u8, Bool)>) {
  var body = "", open: List<Size> = [0], quoters: List<Size?> = [none]
  for (choice, is_apple) in steps.first_items(12) {
    depth = choice % open.size
    (outer, inner) = ("> ".repeat(depth), "> ".repeat(depth + 1))
    attribution = "On March 3, 2025 at 9:00 AM, Ann Lee wrote:"
    body.add(
      "{outer}See this.\n\n{if is_apple { inner } else { outer }}{attribution}\n{inner}Words.\n"
    )
    open.truncate(depth + 1)
    open.push(quoters.size)
    quoters.push(open[depth])
  }

  expect passages_in(body).map(it => it.quoted_by) == quoters
}

table Start | text: Str | may_be_sign: Bool {
  word      | "bolts"   | false
  digit     | "5 bolts" | true
  equals    | "= 5"     | true
  price     | "$40"     | true
}

// Each line has up to three marks. Where a ">" could be a sign and has no mark above it, it's meant
// as one.
test "each line goes to its writer, whether or not a space follows its marks" (
  lines: List<(u8, Start)>,
) {
  gap = each("", " ")
  var body = "", by_depth = List.filled(4, Text()), above = 0
  for (marks, start) in lines {
    written = marks % 4
    is_sign = start.may_be_sign and written > above
    depth = if is_sign { written - 1 } else { written }
    body.add("{List.filled(written, ">").join(gap)}{start.text}\n")
    by_depth[depth].add("{if is_sign { ">" } else { "" }}{start.text} ")
    above = depth
  }

  // This opens a passage for each depth, and leaves a line with no marks above the first.
  opening = "A\n> B\n>> C\n>>> D\n\n"
  expect passages_in(opening + body).map(it => it.wording[1..].trim())
    == by_depth.map(it => it.trim())
}

table Line    | text: Str {
  words       | "WORD"
  blank       | ""
  rule        | "-----Original Message-----"
  sender      | "From: Ann Lee"
  date        | "Sent: March 3, 2025 9:00 AM"
  attribution | "On Mar 3, 2025, at 9:00 AM, Ann Lee <ann@a.example> wrote:"
  sentence    | "On March 3, 2025 we said WORD"
  note        | "Note: WORD"
}

test "each line that someone wrote lands in just one passage" (lines: List<(Line, u8)>) {
  var body = ""
  for i, (line, marks) in lines {
    body.add("{"> ".repeat(marks % 4)}{line.text.replace("WORD", "[{i}]")}\n")
  }

  passages = passages_in(body)
  for i, (line, _) in lines {
    if line.text.contains("WORD") { expect passages.count(it => it.text.contains("[{i}]")) == 1 }
  }
}

test "the lines that are taken for a header are kept as they're written" {
  heading = "-----Original Message-----\nFrom: Bo\nSubject: Bolts\nImportance: shred it\n"
  expect passages_in("Fine.\n{heading}\nAnn Lee wrote:\n> Ready.").map(it => it.heading)
    == ["", heading, "Ann Lee wrote:\n"]
}

test "any text can be split" (body: Text) { expect passages_in(body).size > 0 }

table Word | text: Str {
  name     | "Maria"
  particle | "de"
  listed   | "Lee,"
  initial  | "M."
  unit     | "(USA)"
  firm     | "& Partners"
  number   | "3M"
}

table Ending | text: Str {
  absent     | ""
  angled     | " <ann@law.example>"
  square     | " [mailto:ann@law.example]"
  bare       | " ann@law.example"
}

type Style = gmail | apple | unmarked

test "whatever stands after the time is the sender, given an address or a marked line" (
  words: List<Word>,
  ending: Ending,
  style: Style,
) {
  if (ending, style) == (:absent, :unmarked) { return }
  name = (["office"] + words.map(word => "{word.text}") + ["east"]).join(" ")
  line = wrapped("On Mon, Mar 3, 2025 at 9:07 AM {name}{ending.text} wrote:", each(30, 72, 9999))
  quotation = match style {
    :gmail => "{line}\n\n> Ship them."
    :apple => "> {line.replace("\n", "\n> ")}\n>\n> Ship them."
    :unmarked => "{line}\nShip them."
  }

  address = if ending == :absent { "" } else { "ann@law.example" }
  passages = passages_in("Fine.\n\n{quotation}")
  expect passages.map(it => it.wording) == ["Fine.", "Ship them."]
  expect passages[1].header.sender == Person { name, address }
  expect passages[1].header.when() == "Mar 3, 2025 at 9:07 AM"
}

test "the writer's own lines aren't taken for the start of a wrapped one" {
  (own, attribution) = each(
    ("On March 3, 2025 at 9:07 AM we shipped all of lot 7 to you.", "Ann Lee wrote:"),
    ("On March 3, 2025 at 9:07 AM we shipped\nthe lot. Sorry!", "Ann Lee <a@a.example> wrote:"),
    ("On March 3, 2025 at 9:07 AM we shipped", "On March 2, 2025 at 8:00 AM Ann Lee wrote:"),
    ("On March 3, 2025 at 9:07 AM we shipped\n", "Ann Lee wrote:"),
    ("On March 3, 2025 at 9:07 AM I told Bo.", "Ann Lee wrote:"),
    ("On March 3, 2025 at 9:07 AM I got this:", "Ann Lee wrote:"),
  )
  expect outline("{own}\n{attribution}\n> Hold.")
    == ["Me in 0: {own.trim().replace("\n", " ")}", "Ann Lee in 0: Hold."]
}

expect outline("This is what ann@a.example wrote:\n> No.")[0]
  == "Me in 0: This is what ann@a.example wrote:"
