// Text that claims to be UTF-8 often has a few bytes of Windows-1252 in it. The mime library makes
// all of those U+FFFD, so that "£500" and "€500" would read alike.
import extra/mime

const replacement = "\u{fffd}"

// This charset reads a byte above 127 as the private character that's this far above it.
const escaping_charset = "x-user-defined"
const escape_offset = 0xf700

// Reads UTF-8, and each invalid byte as its Windows-1252 character.
pub fn mend(bytes: [u8]) -> Text {
  var text = "", at = 0
  while at < bytes.size {
    (char, size) = bytes.decode_char(at) else (windows_1252(bytes[at]), 1)
    text.push_char(char)
    at += size
  }

  text
}

// Five bytes have no character there. They become control characters, as they do in a browser.
fn windows_1252(byte: u8) -> Char {
  read = mime.decode_header_text([byte])
  if read == replacement { Char(byte) } else { read.char_list()[0] }
}

pub fn body_of(part: mime.Part) -> Text {
  text = part.text_lossy()
  if not text.contains(replacement) or not is_claimed_by(part) { return text }
  mend(part.decoded_body_lossy()).trim_prefix("\u{feff}")
}

pub fn field_of(value: [u8], message: mime.Part) -> Text {
  text = mime.decode_header_text(value)
  if not text.contains(replacement) and value.utf8() is not none { return text }
  unescaped(mime.decode_header_text(escaped(value, message)))
}

pub fn file_name_of(part: mime.Part, message: mime.Part) -> Text? {
  name = try part.headers.file_name()
  if not name.contains(replacement) and part.headers.raw.utf8() is not none { return name }
  mime.Headers.parse(escaped(part.headers.raw, message)).file_name().map(it => unescaped(it))
    else name
}

fn is_claimed_by(part: mime.Part) -> Bool {
  content_type = part.headers.get_text("content-type") else "text/plain"
  is_read_as_utf8(part.decoded_body_lossy(), content_type)
}

// The claim can be any of several labels, a byte order mark or a <meta> tag, so this asks the
// library how it would read a good character and a bad byte at the end of the text.
fn is_read_as_utf8(bytes: [u8], content_type: Str) -> Bool {
  mime.decode_web_page_lossy(concat([bytes, "é", [0xff]]), content_type).ends_with("é{replacement}")
}

// A header from which the library will give each byte of UTF-8 as an escape. What isn't encoded, as
// =?utf-8?...?= or name*=utf-8'... is, has the charset of the message's text.
fn escaped(header: [u8], message: mime.Part) -> List<u8> {
  bytes = relabeled(relabeled(header, "=?"), "*=")
  if bytes.utf8() is none and not message.body_parts("text/plain").any(it => is_claimed_by(it)) {
    return bytes
  }

  mime.decode_web_page_lossy(bytes, "text/plain; charset={escaping_charset}").into_bytes()
}

fn relabeled(header: [u8], opener: Str) -> List<u8> {
  pieces = header.split_bytes(opener)
  var bytes = pieces[0].list()
  for piece in pieces[1..] {
    label = piece.cut_in(ascii_set("?*'")).0
    is_utf8 = is_read_as_utf8([], "text/plain; charset={label.utf8_lossy()}")
    bytes += concat([opener, if is_utf8 { escaping_charset.bytes } else { label }])
    bytes.extend(piece[label.size..])
  }

  bytes
}

fn unescaped(text: Str) -> Text {
  var bytes = List<u8>()
  for char in text.chars {
    if u8.of(Int(char) - escape_offset) is some(byte) and byte > 127 {
      bytes.push(byte)
    } else {
      bytes.extend("{char}")
    }
  }

  mend(bytes)
}
