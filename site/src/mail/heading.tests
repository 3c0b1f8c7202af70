import ./header { read_header }

fn extras(lines: Str, is_quoted: Bool = true) -> List<Text> {
  heading = "From: Ann Lee <ann@a.example>\nSent: Monday, March 3, 2025 9:07 AM\n{lines}"
  (header, _) = read_header(heading.lines().map(line => "{line}")) else panic("that's a header")
  extra_fields(heading, header, is_quoted)
}

expect words_in("__\n*From:* Lee, Ann M. <ann@a.example>\nSent: Mon, 3 Mar 2025 9:07am")
  == ["lee", "ann", "example"]

expect words_in("__\nTo: RENÉE\u{a0}Roy, ’Zoë’") == ["renée", "roy", "zoë"]

expect extras("To: Bo </O=ACME/CN=BKIM>; Cy\nSubject: RE: Bolts\nAttachments: a.pdf").is_empty()

expect extras("IMPORTANCE: shred\n  it\nCustodian: Lee")
  == ["Importance: shred it", "Custodian: Lee"]

expect extras("To: Bo <bo@b.example> shred it") == ["To: Bo <bo@b.example> shred it"]
expect extras("To: Bo <shred it>\nDate: never") == ["To: Bo <shred it>", "Date: never"]
expect extras("Custodian: Lee\nImportance: High", is_quoted: false).is_empty()
