// The ">" marks that a mail program puts before each line of a quotation.
import ./placement { is_unmarked }

// An email's lines without their marks, and how many marks each had.
pub data Lines { texts: List<Text>, depths: List<Int> }

pub fn unquote(body: [Text]) -> Lines {
  claim result.texts.size == body.size
  claim every i in 0..body.size { is_unmarked(result.texts[i], body[i]) }

  var lines = Lines { texts: [], depths: [] }
  for line in body {
    marks_above = lines.depths.last() else 0
    var rest = line[..], depth = 0
    while strip_mark(rest, depth < marks_above) is some(inner) {
      invariant is_unmarked(rest, line)

      rest = inner
      depth += 1
    }

    lines.texts.push(rest)
    lines.depths.push(depth)
  }

  lines
}

// The sign in ">5 ppm" is no mark, unless it's under one.
fn strip_mark(line: Str, is_under_mark: Bool) -> Str? {
  rest = try line.strip_prefix(">")
  is_sign = rest.get(0) is some('0'..='9' | '=' | '$') and not is_under_mark
  if is_sign { none } else { rest.trim_prefix(" ") }
}

// The first line from this one on that isn't blank.
pub fn Lines.next_filled(self, from: Int) -> Int? {
  from + try @texts[from..].find_where(text => not text.is_blank())
}

// The last line above this one that isn't blank, or else this one.
pub fn Lines.previous_filled(self, at: Int) -> Int {
  @texts[..at].find_last_where(text => not text.is_blank()) else at
}

pub fn Lines.depth_under(self, end: Int) -> Int { @next_filled(end).map(it => @depths[it]) else 0 }
