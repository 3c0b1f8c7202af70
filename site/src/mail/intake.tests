import ./header { Header }

const first = "From: Ann Lee\nDate: March 3, 2025 9:00 AM\nAttachments: a.pdf\n\nReady."
const second = "From: Bo Kim\nSubject: Bolts\n\nResults\n=======\nAll good."

const raw = """
  Received: by mail.example
  From: =?utf-8?q?Ren=C3=A9e?= <renee@a.example>
  Date: Mon, 3 Mar 2025 09:00:00 -0800
  Content-Type: multipart/mixed; boundary=cut

  --cut
  Content-Type: text/html; charset=utf-8
  Content-Transfer-Encoding: quoted-printable

  <p>Caf=C3=A9?</p>On Mar 2, 2025 at 8:00 AM Bo Kim wrote:<blockquote>Where?</blockquote>
  --cut
  Content-Disposition: attachment; filename=menu.bin
  Content-Type: application/octet-stream
  Content-Transfer-Encoding: base64

  YWJj
  --cut--
  """

fn texts_in(source: Str) -> List<Text> { read_documents(source).map(it => it.text) }

fn labels_in(source: Str, name: Str) -> List<Text> {
  read_documents(source, name).map(it => it.label)
}

expect texts_in("{first}\n=====\n{second}") == [first, second]

expect texts_in("\u{feff}\n===\n\n{first}\n\n===\n\n{second}\n===\n".replace("\n", "\r\n"))
  == [first, second]

expect texts_in("{raw}\n=====\n{raw}").size == 2

test "a second header is a quotation's, unless it has a Bates number" {
  expect labels_in("{first}\n\n{second}", "") == [""]
  expect labels_in("{first}\n\nBates: X-2\n{second}", "box.txt") == ["box.txt #1", "X-2"]
}

test "stamps and Message may stand above a header, and the first stamp is its label" {
  above = each(
    "X00001\n",
    "Message\nCONFIDENTIAL X00001\nY-00002\n",
    "X00001 CONFIDENTIAL\n\nMessage\n\n",
  )
  email = each(first, raw, "Message-ID: <1@a>\n{first}", first.replace("\n", "\n\n"))
  plain = read_documents(email)[0]
  stamped = Document { ..plain, label: "X00001", text: above + plain.text }
  expect read_documents("{above}{email}\n=====\n{above}{email}", each("", "box.txt"))
    == [stamped, stamped]
  expect stamped.read("id").passages.map(it => (it.header, it.text))
    == plain.read("id").passages.map(it => (it.header, it.text))
}

test "a Bates line outranks a stamp, and Message alone is no label" {
  email = "X00001\n{each("", "\n")}Bates: X-2\n{first}"
  expect labels_in("{email}\n=====\n{email}\n=====\nMessage\n{first}", "box.txt")
    == ["X-2", "X-2", "box.txt #3"]
}

test "a stamp anywhere else begins no email" {
  between = each("\nX00001", "\nX00001\nMessage", "=====\nX00001\nSee below.")
  expect labels_in("{first}\n{between}\n{second}", "") == [""]
  expect read_documents("X00001\n{first}", "a.eml") fails Refusal.no_header
  expect read_documents("X00001\nMessage\n\nReady.") fails Refusal.no_header
}

test "a raw email is decoded, and its files are fingerprinted" {
  email = read_documents(raw, "lunch.eml")[0].read("id")
  expect (email.label, email.header().sender.name) == ("lunch.eml", "Renée")
  expect email.passages.map(it => it.wording) == ["Café?", "Where?"]
  expect email.attachments.map(it => (it.name, it.digest)) == [("menu.bin", some(digest_of("abc")))]
}

test "a quotation under a line of = in an .eml file isn't taken for an email" {
  source = "From: Bo\nSubject: RE: Bolts\nMIME-Version: 1.0\n\nShip them.\n=====\n\n{first}"
  expect labels_in(source, "reply.eml") == ["reply.eml"]
}

test "a mailbox gives each of its emails" {
  separator = "From a@a.example Mon Mar  3 09:00:00 2025"
  expect labels_in("{separator}\n{raw}\n\n{separator}\n{first}\n", "in") == ["in #1", "in #2"]
}

fn carrying(file: Str, encoding: Str = "7bit") -> Text {
  fields = "Content-Disposition: attachment; filename=a.csv\nContent-Transfer-Encoding: {encoding}"
  raw.replace("--cut--", "--cut\n{fields}\n\n{file}\n--cut--")
}

fn in_mailbox(email: Str) -> Text { "From a@a.example Mon Mar  3 09:00:00 2025\n{email}" }

test "a text file is the same file in an .eml file and in a mailbox with CR LF" {
  email = carrying("1,2\n3,4")
  expect read_documents(in_mailbox(email).replace("\n", "\r\n"))[0].files
    == read_documents(email.replace("\n", "\r\n"), "a.eml")[0].files
}

test "an email reads the same however it's stored" {
  email = carrying("1,2\nCafé", encoding: each("7bit", "8bit", "quoted-printable"))
  stored = each(email, in_mailbox(email)).replace("\n", each("\n", "\r\n"))

  // A byte that isn't UTF-8, in a field that's left out, makes no difference either.
  bytes = stored.bytes.replace("mail.example", concat(["m", [each(u8('a'), 0xe4)], "il.example"]))
  expect read_documents(bytes) == read_documents(email)
}

test "the line endings in a binary file are part of it" {
  bytes = carrying("\u{0}\r\n?", encoding: "binary").bytes.replace("?\n", [0xff, '\n'])
  expect read_documents(bytes)[0].files[1].digest == digest_of([0, '\r', '\n', 0xff])
}

expect read_documents(first)[0].read("id").attachments.map(it => it.name) == ["a.pdf"]
expect read_documents("") fails Refusal.no_header
expect read_documents("From the desk of Ann") fails Refusal.no_header
expect read_documents("Here they are.\n=====\n{first}") fails Refusal.no_header
expect read_documents(raw.trim_suffix("--cut--")) fails Refusal.damaged
expect read_documents([0xd0, 0xcf, 0x11, 0xe0]) fails Refusal.not_text

fn with_versions(plain: Str, markup: Str) -> Text {
  "Content-Type: multipart/alternative; boundary=cut\n\n--cut\nContent-Type: text/plain\n\n{plain}\n"
    + "--cut\nContent-Type: text/html\n\n{markup}\n--cut--\n"
}

test "a raw email's words aren't dropped" {
  rest = each(
    "Message-ID: <1@a>\nWarning: shred it\n\nCall me.",
    with_versions(plain: " ", markup: "<p>shred it</p>"),
    "MIME-Version: 1.0\nBcc: Cy\nBcc: shred it\n\nCall me.",
  )
  expect texts_in("From: Ann\nSubject: Bolts\n{rest}")[0].contains("shred it")
}

fn passages_with(plain: Str, markup: Str) -> List<Text> {
  email = read_documents("From: Ann\nSubject: Bolts\n{with_versions(plain, markup)}")[0].read("id")
  email.passages.map(it => "{it.header.sender.short()}: {it.wording}")
}

const stub = "This message needs an HTML viewer."
const order = "Do not ship lot 4471."

expect passages_with(stub, order) == ["Ann: {stub} {order}"]
expect passages_with(order, order) == ["Ann: {order}"]
expect passages_with("_Núñez_", "<i>NÚÑEZ</i>") == ["Ann: _Núñez_"]

expect passages_with("*DO NOT SHIP* lot 4471", "<b>Do not ship</b> lot 4471.")
    .map(it => it.count("4471"))
  == [1]

test "both versions are kept just when the plain one lacks more than half of the distinct words" (
  plain: List<u8>,
  markup: List<u8>,
) {
  (own, others) = (["a"] + plain.map(it => "w{it % 8}"), markup.map(it => "w{it % 8}"))
  lacking = Set.of(others.filter(it => not own.has(it))).size
  shown = if lacking > Set.of(others).size - lacking { own + others } else { own }
  expect passages_with(own.join(" "), others.join("<br>")) == ["Ann: {shown.join(" ")}"]
}

test "the HTML version's words aren't credited to someone whom the plain one quotes" {
  quotation = each(
    "-----Original Message-----\nFrom: Bo\nSubject: Bolts\n\nReady?\n>5 ppm",
    "On March 3, 2025 at 9:00 AM, Bo wrote:\nReady?\n>5 ppm",
    "Bo wrote:\n> Ready?\n> >5 ppm",
  )
  expect passages_with("{stub}\n\n{quotation}", order)
    == ["Ann: {stub} {order}", "Bo: Ready? >5 ppm"]
}

test "a footer that has no other version is kept once, and doesn't pass for the plain one" {
  footer = "Do not ship this lot to anyone."
  source = "From: Ann\nSubject: Bolts\nContent-Type: multipart/mixed; boundary=out\n\n--out\n"
    + "{with_versions(stub, order)}--out\n\n{footer}\n--out--\n"
  expect read_documents(source)[0].read("id").passages[0].wording == "{stub} {footer} {order}"
}

table Part   | text: Str {
  words      | "WORD"
  blank      | ""
  divider    | "====="
  header     | "From: Bo Kim\nSubject: WORD"
  with_bates | "Bates: WORD\nFrom: Bo Kim\nSubject: Bolts"
  quoted     | "> WORD"
  stamp      | "ACME000123"
  message    | "Message"
  rule       | "-----Original Message-----"
}

test "each word of a paste is in just one passage of one email" (parts: List<Part>) {
  var paste = "{first}\n"
  for i, part in parts { paste.add("{part.text.replace("WORD", "[{i}]")}\n") }

  passages = read_documents(paste).flat_map(it => it.read("id").passages)
  for i, part in parts {
    if part.text.contains("WORD") {
      expect passages.sum(it => it.heading.count("[{i}]") + it.text.count("[{i}]")) == 1
    }
  }
}

test "an .eml file is one email whatever its text, and reads as it would in a mailbox" (
  parts: List<Part>,
) {
  body = parts.map(part => part.text).join("\n")
  source = each(
    "From: Ann\nSubject: Bolts\nMIME-Version: 1.0\n\n{body}\n",
    "From: Ann\nSubject: Bolts\nContent-Type: multipart/mixed; boundary=cut\n\n--cut\n\n{body}\n--cut--\n",
  )
  expect read_documents(source, each("a.eml", "A.EML")).map(it => it.text)
    == texts_in(in_mailbox(source))
}

table Markup | text: Str {
  words      | "WORD"
  paragraph  | "<p>WORD</p>"
  line_break | "<br>"
  quotation  | "<blockquote>"
  unquoted   | "</blockquote>"
  cell       | "<td>WORD"
  link       | "<a href=x>WORD</a>"
  style      | "<style>p \{}</style>"
  empty      | "<style/>"
  unclosed   | "<title>"
}

test "each word of an email in HTML is kept" (parts: List<Markup>) {
  var source = "From: Ann\nSubject: Bolts\nContent-Type: text/html\n\n"
  for i, part in parts { source.add("{part.text.replace("WORD", "[{i}]")}\n") }

  [text] = texts_in(source) else panic("it's one email")
  for i, part in parts {
    if part.text.contains("WORD") { expect text.count("[{i}]") == 1 }
  }
}

table Addressed | text: Str {
  to            | "To: WORD@a.example"
  cc            | "Cc: Bo Kim <bo@b.example>,\n WORD@a.example"
  bcc           | "BCC: WORD@a.example"
}

table Content | text: Text {
  plain       | "\nWORD"
  remark      | "Warning: WORD\n\nCall me."
  folded      | "Note: the tests\n  said WORD\nAlso: call me.\n"
  both        | with_versions(plain: "WORD", markup: "<p>WORD</p>")
  blank_plain | with_versions(plain: "", markup: "<p>WORD</p>")
  blank_html  | with_versions(plain: "WORD", markup: "")
}

test "a raw email keeps each of its recipients, and its text" (
  fields: List<Addressed>,
  content: Content,
) {
  addresses = List.filled_by(fields.size, i => "p{i}@a.example")
  lines = List.filled_by(fields.size, i => "{fields[i].text.replace("WORD", "p{i}")}\n")
  source = "From: Ann\nSubject: Bolts\n{lines.join("")}Message-ID: <1@a>\n{content.text}"
  email = read_documents(source)[0].read("id")
  expect email.passages[0].text.count("WORD") == 1
  found = email.header().recipients().map(person => person.address)
  expect addresses.all(address => found.has(address))
}

// The lines that a text can begin with, and go on with.
table Opening | text: Str {
  sentence    | "Do not ship the bolts."
  with_colon  | "Do not ship: the bolts."
  greeting    | "Grüße,"
  quoted      | "> Ready?"
  attribution | "Bo Kim wrote:"
  rule        | "-----Original Message-----\nFrom: Bo Kim\nMessage-ID: <2@a>\nSubject: Lunch"
}

table Sequel | text: Str {
  sentence   | "Call me."
  blank      | ""
  indented   | "  Ann"
  note       | "Note: shred it"
  date       | "Date: Friday"
  received   | "Received: 5 bolts"
  quotation  | "From: Bo Kim\nTo: Ann\nSubject: Lunch"
}

fn as_read(paste: Str) -> List<(Header, Text)> {
  passages = read_documents(paste).flat_map(it => it.read("id").passages)
  passages.map(it => (Header { ..it.header, message_id: "" }, it.wording))
}

test "a paste reads the same with or without a Message-ID, and a blank line under its header" (
  opening: Opening,
  rest: List<Sequel>,
) {
  people = List.filled_by(9, i => "Person {i}").join("; ")
  to = each("Bo", "Bo Kim,\nCy Fox", "{people[..people.size - 22]}\nPerson 7; Person 8")
  text = ([opening.text] + rest.map(it => it.text)).join("\n")
  plain = "From: Ann\nTo: {to}\nSubject: Bolts\n\n{text}\n=====\n{first}"
  pasted = plain
    .replace_first("To:", each("To:", "Message-ID: <1@a>\nTo:"))
    .replace_first("\n\n", each("\n", "\n \n", "\n\n"))
  expect as_read(pasted) == as_read(plain)
}

expect texts_in("From: Ann\nSubject: Bolts\nHello,\nReceived: 5 bolts\n\nAnn")
  == ["From: Ann\nSubject: Bolts\n\nHello,\nReceived: 5 bolts\n\nAnn"]

test "a blank line makes no difference under a mail program's own fields either" (
  opening: Opening,
) {
  fields = each("X-Mailer: Pine", "MIME-Version: 1.0", "Content-Type: text/plain; charset=utf-8")
  header = "From: Ann\n{fields}\nMessage-ID: <1@a>\nSubject: =?utf-8?q?Caf=C3=A9?=\n"
  text = "{opening.text}\nNote: shred it\n\nAnn"
  expect read_documents(header + text) == read_documents("{header}\n{text}")
}

test "a stray line is still damage if a field or a part would be lost by it" {
  rest = each(
    "MIME-Version: 1.0\nTo: Bo Kim,\nCy Fox\nCc: Counsel\n\nCall me.",
    "Do not ship.\nContent-Transfer-Encoding: base64\n\nYWJj",
    "Content-Transfer-Encoding: base64\nDo not ship.\n\nYWJj",
    "Content-Type: application/pdf\nDo not ship.\n\n1",
    "Content-Type: multipart/mixed; boundary=cut\nDo not ship.\n\n--cut\n\nCall me.\n--cut--",
  )
  expect read_documents(
    "From: Ann\nSubject: Bolts\nMessage-ID: <1@a>\n{rest}"
  ) fails Refusal.damaged
}

test "a mail program's own fields stay out of the text" {
  fields = each(
    "Message-ID: <1@a>\nX-Mailer: Pine",
    "MIME-Version: 1.0\nThread-Topic: Bolts",
    "MIME-Version: 1.0\nTo: bo@b.example\nList-Post: list@b.example\n  (moderated)",
    "MIME-Version: 1.0\nDate: March 3, 2025\nDKIM-Signature: h=from:\n date:subject",
  )
  document = read_documents("From: Ann\nSubject: Bolts\n{fields}\n\nCall me.")[0]
  expect document.read("id").passages[0].text == "Call me."
}

test "any text is read or refused" (text: Text) {
  documents = read_documents("{each("", first, raw)}{text}") catch _ { return }
  expect documents.size > 0 and documents.all(it => it.read("id").passages.size > 0)
}
