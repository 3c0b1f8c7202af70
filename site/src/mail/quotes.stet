// Splits an email's body into its own text and the messages that it quotes.
import ./attributions { attribution_at }
import ./boilerplate { Boilerplate }
import ./email { Draft, Passage }
import ./header { Header, read_header }
import ./marks { Lines, unquote }
import ./placement { Placed, accounts_for, has_a_home, ink_at, keeps_every_line }
import ./wording { add_line, ink }

// The lines that introduce a quotation, whose own lines have `depth` marks and begin at `end`.
// Those of the passage that quotes it have at most `outer_depth`.
data Opening { header: Header, depth: Int, outer_depth: Int, end: Int, is_forwarded: Bool = false }

// `open` has the passage that a line goes to, by the number of its marks. `latest` is the one
// that the last words went to. `placed` says where each line went.
type Splitter {
  passages: List<Draft> = [],
  open: Map<Int, Size> = Map(),
  latest: Size = 0,
  placed: ProofOnly<List<Placed>> = proof_only([]),
}
  claim every line in @placed { has_a_home(line, @passages.size) }
  claim every p in 0..@passages.size {
    ink(@passages[p].text) == ink_at(:text(p), @placed)
      and ink(@passages[p].heading) == ink_at(:heading(p), @placed)
  }

// The email's own header was read from the first `header_size` lines.
pub fn split(
  header: Header,
  written: [Text],
  header_size: Int = 0,
  boilerplate: Boilerplate = Boilerplate(),
) -> List<Passage> {
  claim keeps_every_line(result, written)
  claim result.size > 0 and result[0].header == header
  claim every passage in result { boilerplate.allows(passage.asides) }

  lines = unquote(written)
  var splitter = Splitter {}, at = header_size
  splitter.begin(header, lines.texts[..at], 0)
  while at < written.size {
    invariant 0 <= at <= written.size and splitter.placed.size == at
    invariant splitter.passages.size > 0 and splitter.passages[0].header == header
    invariant every i in 0..at { splitter.placed[i].text == lines.texts[i] }

    if opening_at(lines, at) is some(opening) {
      heading = lines.texts[at..opening.end]
      splitter.open.retain((depth, _) => depth <= opening.outer_depth)
      splitter.begin(opening.header, heading, opening.depth, is_forwarded: opening.is_forwarded)
      at = opening.end
    } else {
      splitter.add(lines.texts[at], lines.depths[at])
      at += 1
    }
  }

  passages = splitter.passages.map(draft => Passage(draft, boilerplate))
  prove accounts_for(splitter.placed, passages, written)
  passages
}

// A quotation with no marks runs to the end of the email. With them, more of the writer's own text
// can follow it.
pub fn with_quotations_marked(body: Str) -> Text {
  written = body.lines().map(line => "{line}")
  lines = unquote(written)
  var text = "", is_in_quotation = false
  for at, line in written {
    is_in_quotation = is_in_quotation or opening_at(lines, at)?.depth == 0
    text.add("{if is_in_quotation { "> " } else { "" }}{line}\n")
  }

  text
}

fn Splitter.begin(
  edit self,
  header: Header,
  heading: [Text],
  depth: Int,
  is_forwarded: Bool = false,
) {
  claim @placed.size == (old self).placed.size + heading.size
  claim every i in 0..(old self).placed.size { @placed[i] == (old self).placed[i] }
  claim every i in (old self).placed.size..@placed.size {
    @placed[i].text == heading[i - (old self).placed.size]
  }

  @open.retain((other, _) => other <= depth)
  quoted_by = @open.keys().max().map(nearest => @open[nearest])
  position = @passages.size
  @open[depth] = position
  @passages.push(Draft { header, quoted_by, is_forwarded })
  for at, line in heading {
    invariant @placed.size == (old self).placed.size + at and @passages.size == position + 1

    @add_to_heading(position, line)
  }
}

fn Splitter.add_to_heading(edit self, position: Size, line: Text) {
  claim @placed == (old self).placed + [Placed { text: line, home: :heading(position) }]
  claim @passages.size == (old self).passages.size

  add_line(edit @passages[position].heading, line)
  @placed = proof_only(@placed + [Placed { text: line, home: :heading(position) }])
}

fn Splitter.add(edit self, line: Text, depth: Int) {
  claim @placed.size == (old self).placed.size + 1 and @placed[@placed.size - 1].text == line
  claim every i in 0..(old self).placed.size { @placed[i] == (old self).placed[i] }

  if not @open.has(depth) {
    if line.is_blank() {
      @placed = proof_only(@placed + [Placed { text: line, home: :nowhere }])
      return
    }

    @begin(Header {}, [], depth)
  }

  position = @open[depth]
  edit passage = @passages[position]
  if not line.is_blank() {
    if position != @latest and not passage.text.is_blank() { passage.is_interleaved = true }
    @latest = position
  }

  add_line(edit passage.text, line)
  @placed = proof_only(@placed + [Placed { text: line, home: :text(position) }])
}

fn opening_at(lines: Lines, at: Int) -> Opening? {
  ruled_fields_at(lines, at) else fields_at(lines, at) else try attributed_at(lines, at)
}

fn fields_at(lines: Lines, at: Int) -> Opening? {
  (header, used) = try read_header(lines.texts[at..], source: :quotation)
  Opening { header, depth: lines.depths[at], outer_depth: lines.depths[at], end: at + used }
}

fn ruled_fields_at(lines: Lines, at: Int) -> Opening? {
  if not is_quotation_rule(lines.texts[at]) { return none }
  opening = try fields_at(lines, try lines.next_filled(at + 1))
  Opening { ..opening, is_forwarded: lines.texts[at].lower_ascii().contains("forwarded") }
}

// Whether this is a line such as "-----Original Message-----".
pub fn is_quotation_rule(line: Str) -> Bool {
  words = line.trim_chars(ascii_set("-_: \t")).lower_ascii()
  not line.is_blank()
    and words is "" | "original message" | "forwarded message" | "begin forwarded message"
}

fn attributed_at(lines: Lines, at: Int) -> Opening? {
  (header, end) = try attribution_at(lines, at)
  depth = lines.depths[at]
  if lines.depth_under(end) > depth {
    return Opening { header, depth: depth + 1, outer_depth: depth, end }
  }

  // With no marks to go by, only a time of day tells an attribution from a sentence.
  if header.sent?.clock is none { return none }

  // Apple Mail gives it the marks of the quotation that it opens.
  opens_marks = lines.depths[lines.previous_filled(at)] < depth
  Opening { header, depth, outer_depth: if opens_marks { depth - 1 } else { depth }, end }
}
