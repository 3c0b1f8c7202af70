import codec

import ./intake { read_documents }

// Good UTF-8, and bytes that can't be part of any, whichever of these comes next.
table Scrap   | hex: Str   | reading: Str {
  letter      | "61"       | "a"
  accented    | "c3ba"     | "ú"
  emoji       | "f09f9880" | "😀"
  replacement | "efbfbd"   | "\u{fffd}"
  private     | "ef9ea3"   | "\u{f7a3}"
  pound       | "a3"       | "£"
  euro        | "80"       | "€"
  quote       | "92"       | "’"
  unassigned  | "81"       | "\u{81}"
  last        | "ff"       | "ÿ"
  cut_short   | "e28261"   | "â‚a"
  overlong    | "c0af"     | "À¯"
  surrogate   | "edb080"   | "í°€"
}

const attached = "Content-Type: application/pdf\nContent-Disposition: attachment;"

// Each place where an email can say that some text is UTF-8. The text goes in place of RAW, or
// encoded in place of QUOTED, BASE64 or PERCENT.
const spots: List<Text> = [
  "Content-Type: text/plain; charset=LABEL\n\nRAW",
  "Content-Type: text/plain; charset=\"LABEL\"\nContent-Transfer-Encoding: base64\n\nBASE64",
  "Content-Type: text/html; charset=LABEL\nContent-Transfer-Encoding: quoted-printable\n\nQUOTED",
  "Content-Type: text/html\n\n<meta charset=LABEL>RAW",
  "MIME-Version: 1.0\n\n\u{feff}RAW",
  "MIME-Version: 1.0\nSubject: =?iso-8859-1?q?=E9?= é =?LABEL?q?QUOTED?=\n\nHello.",
  "MIME-Version: 1.0\nCc: =?LABEL*en?B?BASE64?= <cy@a.example>\n\nHello.",
  "Content-Type: text/plain; charset=LABEL\nSubject: RAW\n\nHello.",
  "{attached} filename*=LABEL''PERCENT\n\n1",
  "{attached} filename=\"=?LABEL?q?QUOTED?=\"\n\n1",
  "Content-Type: multipart/mixed; boundary=cut\n\n--cut\nContent-Type: text/plain; charset=LABEL\n\n"
    + "Hello.\n--cut\n{attached} filename=\"RAW\"\n\n1\n--cut--",
  "Message-ID: <1@a>\nNote: RAW\n\nHello.",
]

fn read_with(spot: Str, label: Str, bytes: [u8]) -> Text {
  percent = bytes.percent_encode()
  email = "From: Ann\n{spot}"
    .replace("LABEL", label)
    .replace("PERCENT", percent)
    .replace("QUOTED", percent.replace("%", "="))
    .replace("BASE64", codec.base64(bytes))
  document = read_documents(email.bytes.replace("RAW", bytes))[0]
  document.text + document.files.map(file => file.name).join("")
}

test "whatever claims to be UTF-8 reads as if its invalid bytes had been good Windows-1252" (
  scraps: List<Scrap>,
) {
  (spot, label) = (each(spots), each("utf-8", "UTF8"))
  written = codec.from_hex("78{scraps.map(it => it.hex).join("")}78") else panic("it's hex")
  meant = "x{scraps.map(it => it.reading).join("")}x"
  expect read_with(spot, label, written) == read_with(spot, label, "WORD").replace("WORD", meant)
  expect read_with(spot, label, written).contains(meant)
}

test "no two bytes read alike there" {
  spot = each(spots)
  readings = List.filled_by(128, i => read_with(spot, "utf-8", ['x', u8(128 + i), 'x']))
  expect Set.of(readings).size == 128
}

test "text in any other charset is read by that one" {
  (label, bytes, reading) = each(
    ("iso-8859-1", "c3baa3", "Ãº£"),
    ("us-ascii", "c3baa3", "Ãº£"),
    ("koi8-r", "c4c1", "да"),
    ("shift_jis", "ff", "\u{fffd}"),
  )
  written = codec.from_hex(bytes) else panic("it's hex")
  expect read_with(each(spots[0], spots[5]), label, written).contains(reading)
}

expect read_with(each(spots), "utf-8", concat(["x", [0xff], "\u{f7a3}", [0x81], "x"]))
  .contains("xÿ\u{f7a3}\u{81}x")
