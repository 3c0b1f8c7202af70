// Splits an email's body into its own text and the messages that it quotes.
import unicode

import ./attributions { cut_attribution, parse_attribution }
import ./boilerplate { Boilerplate }
import ./email { Draft, Passage }
import ./entries { ends_with_address }
import ./fields { parse_field }
import ./header { Header, read_header }
import ./names { cut_notes }
import ./people { parse_person }
import ./placement { Placed, accounts_for, has_a_home, ink_at, is_unmarked, keeps_every_line }
import ./wording { add_line, ends_sentence, ink }

// An email's lines without their ">" marks, and how many marks each had.
data Lines { texts: List<Text>, depths: List<Int> }

// The lines that introduce a quotation, whose own lines have `depth` marks and begin at `end`.
// Those of the passage that quotes it have at most `outer_depth`.
data Opening { header: Header, depth: Int, outer_depth: Int, end: Int, is_forwarded: Bool = false }

// `open` has the passage that a line goes to, by the number of its marks. `latest` is the one
// that the last words went to. `placed` says where each line went.
type Splitter {
  passages: List<Draft> = [],
  open: Map<Int, Size> = Map(),
  latest: Size = 0,
  placed: ProofOnly<List<Placed>> = proof_only([]),
}
  claim every line in @placed { has_a_home(line, @passages.size) }
  claim every p in 0..@passages.size {
    ink(@passages[p].text) == ink_at(:text(p), @placed)
      and ink(@passages[p].heading) == ink_at(:heading(p), @placed)
  }

// The email's own header was read from the first `header_size` lines.
pub fn split(
  header: Header,
  written: [Text],
  header_size: Int = 0,
  boilerplate: Boilerplate = Boilerplate(),
) -> List<Passage> {
  claim keeps_every_line(result, written)
  claim result.size > 0 and result[0].header == header
  claim every passage in result { boilerplate.allows(passage.asides) }

  lines = unquote(written)
  var splitter = Splitter {}, at = header_size
  splitter.begin(header, lines.texts[..at], 0)
  while at < written.size {
    invariant 0 <= at <= written.size and splitter.placed.size == at
    invariant splitter.passages.size > 0 and splitter.passages[0].header == header
    invariant every i in 0..at { splitter.placed[i].text == lines.texts[i] }

    if lines.opening_at(at) is some(opening) {
      heading = lines.texts[at..opening.end]
      splitter.open.retain((depth, _) => depth <= opening.outer_depth)
      splitter.begin(opening.header, heading, opening.depth, is_forwarded: opening.is_forwarded)
      at = opening.end
    } else {
      splitter.add(lines.texts[at], lines.depths[at])
      at += 1
    }
  }

  passages = splitter.passages.map(draft => Passage(draft, boilerplate))
  prove accounts_for(splitter.placed, passages, written)
  passages
}

// A quotation with no marks runs to the end of the email. With them, more of the writer's own text
// can follow it.
pub fn with_quotations_marked(body: Str) -> Text {
  written = body.lines().map(line => "{line}")
  lines = unquote(written)
  var text = "", is_in_quotation = false
  for at, line in written {
    is_in_quotation = is_in_quotation or lines.opening_at(at)?.depth == 0
    text.add("{if is_in_quotation { "> " } else { "" }}{line}\n")
  }

  text
}

fn Splitter.begin(
  edit self,
  header: Header,
  heading: [Text],
  depth: Int,
  is_forwarded: Bool = false,
) {
  claim @placed.size == (old self).placed.size + heading.size
  claim every i in 0..(old self).placed.size { @placed[i] == (old self).placed[i] }
  claim every i in (old self).placed.size..@placed.size {
    @placed[i].text == heading[i - (old self).placed.size]
  }

  @open.retain((other, _) => other <= depth)
  quoted_by = @open.keys().max().map(nearest => @open[nearest])
  position = @passages.size
  @open[depth] = position
  @passages.push(Draft { header, quoted_by, is_forwarded })
  for at, line in heading {
    invariant @placed.size == (old self).placed.size + at and @passages.size == position + 1

    @add_to_heading(position, line)
  }
}

fn Splitter.add_to_heading(edit self, position: Size, line: Text) {
  claim @placed == (old self).placed + [Placed { text: line, home: :heading(position) }]
  claim @passages.size == (old self).passages.size

  add_line(edit @passages[position].heading, line)
  @placed = proof_only(@placed + [Placed { text: line, home: :heading(position) }])
}

fn Splitter.add(edit self, line: Text, depth: Int) {
  claim @placed.size == (old self).placed.size + 1 and @placed[@placed.size - 1].text == line
  claim every i in 0..(old self).placed.size { @placed[i] == (old self).placed[i] }

  if not @open.has(depth) {
    if line.is_blank() {
      @placed = proof_only(@placed + [Placed { text: line, home: :nowhere }])
      return
    }

    @begin(Header {}, [], depth)
  }

  position = @open[depth]
  edit passage = @passages[position]
  if not line.is_blank() {
    if position != @latest and not passage.text.is_blank() { passage.is_interleaved = true }
    @latest = position
  }

  add_line(edit passage.text, line)
  @placed = proof_only(@placed + [Placed { text: line, home: :text(position) }])
}

fn unquote(body: [Text]) -> Lines {
  claim result.texts.size == body.size
  claim every i in 0..body.size { is_unmarked(result.texts[i], body[i]) }

  var lines = Lines { texts: [], depths: [] }
  for line in body {
    marks_above = lines.depths.last() else 0
    var rest = line[..], depth = 0
    while strip_mark(rest, depth < marks_above) is some(inner) {
      invariant is_unmarked(rest, line)

      rest = inner
      depth += 1
    }

    lines.texts.push(rest)
    lines.depths.push(depth)
  }

  lines
}

// The sign in ">5 ppm" is no mark, unless it's under one.
fn strip_mark(line: Str, is_under_mark: Bool) -> Str? {
  rest = try line.strip_prefix(">")
  is_sign = rest.get(0) is some('0'..='9' | '=' | '$') and not is_under_mark
  if is_sign { none } else { rest.trim_prefix(" ") }
}

fn Lines.opening_at(self, at: Int) -> Opening? {
  @ruled_fields_at(at) else @fields_at(at) else try @attribution_at(at)
}

fn Lines.next_filled(self, from: Int) -> Int? {
  from + try @texts[from..].find_where(text => not text.is_blank())
}

fn Lines.fields_at(self, at: Int) -> Opening? {
  (header, used) = try read_header(@texts[at..], source: :quotation)
  Opening { header, depth: @depths[at], outer_depth: @depths[at], end: at + used }
}

fn Lines.ruled_fields_at(self, at: Int) -> Opening? {
  if not is_quotation_rule(@texts[at]) { return none }
  opening = try @fields_at(try @next_filled(at + 1))
  Opening { ..opening, is_forwarded: @texts[at].lower_ascii().contains("forwarded") }
}

// Whether this is a line such as "-----Original Message-----".
pub fn is_quotation_rule(line: Str) -> Bool {
  words = line.trim_chars(ascii_set("-_: \t")).lower_ascii()
  not line.is_blank()
    and words is "" | "original message" | "forwarded message" | "begin forwarded message"
}

fn Lines.attribution_at(self, at: Int) -> Opening? {
  (header, end) = @named_attribution(at) else try @timed_attribution(at)
  depth = @depths[at]
  if @depth_under(end) > depth {
    return Opening { header, depth: depth + 1, outer_depth: depth, end }
  }

  // With no marks to go by, only a time of day tells an attribution from a sentence.
  if header.sent?.clock is none { return none }

  // Apple Mail gives it the marks of the quotation that it opens.
  Opening {
    header,
    depth,
    outer_depth: if @depths[@previous_filled(at)] < depth { depth - 1 } else { depth },
    end,
  }
}

fn Lines.previous_filled(self, at: Int) -> Int {
  @texts[..at].find_last_where(text => not text.is_blank()) else at
}

fn Lines.depth_under(self, end: Int) -> Int { @next_filled(end).map(it => @depths[it]) else 0 }

// One whose sender looks like a name, and where it ends. A long address pushes the end onto a
// second line, or its last word onto a third.
fn Lines.named_attribution(self, at: Int) -> (Header, Int)? {
  var end = at + 1
  if cut_attribution(@texts[at]) is none {
    if not @texts[at].starts_with("On ") { return none }
    end = if @texts.get(at + 2)?.trim() == "wrote:" { at + 3 } else { at + 2 }
  }

  line = (try @texts.slice(at, end)).join(" ")
  (header, (_, who)) = (try parse_attribution(line), try cut_attribution(line))
  is_whole = end == at + 1
    or (header.sent is not none and not parse_person(who).address_or_path().is_empty())
  if is_whole and could_be_someone(who) { (header, end) } else { none }
}

// "I can't believe what she wrote:" is the writer's own sentence, and mustn't vanish into a name.
fn could_be_someone(who: Str) -> Bool {
  person = parse_person(who)
  name = cut_notes(person.name).0
  words = unicode.words(name)
  is_a_name = words.all(word => word[0] is not 'a'..='z') or not person.address_or_path().is_empty()
  has_loose_address = who.has('@') and who.has(' ') and not who.has('<') and not who.has('[')
  person.is_known()
    and is_a_name
    and words.size <= 6
    and not person.address.has(' ')
    and not has_loose_address
}

// After a date and a time, anything is the sender if it ends with an address, or if a marked
// quotation follows.
fn Lines.timed_attribution(self, at: Int) -> (Header, Int)? {
  if not may_begin_with_date(@texts[at]) { return none }
  var end = at + 1
  while not @texts[end - 1].trim_end().ends_with("wrote:") {
    if not @wraps_onto(end) { return none }
    end += 1
  }

  line = @texts[at..end].join(" ")
  (header, (_, who)) = (try parse_attribution(line), try cut_attribution(line))
  if header.sent?.clock is none or not header.sender.is_known() { return none }
  if ends_with_address(who) or @is_marked_under(at, end) { (header, end) } else { none }
}

// Whether this line can be more of an attribution. If not, the lines above are someone's text.
fn Lines.wraps_onto(self, at: Int) -> Bool {
  line = @texts.get(at)?.trim() else return false
  if line == "wrote:" { return true }
  above = @texts[at - 1].trim_end()
  not line.is_blank()
    and @depths[at] <= @depths[at - 1]
    and not may_begin_with_date(line)
    and parse_field(line) is none
    and (line.starts_with("<") or not (ends_sentence(above) or above.ends_with(":")))
}

fn may_begin_with_date(line: Str) -> Bool {
  line.trim_start().starts_with("On ") and line.bytes.any(c => c.is_digit())
}

// In Apple Mail's style the attribution has the marks too. But if another has just opened them,
// this is the first sentence of that one's quotation.
fn Lines.is_marked_under(self, at: Int, end: Int) -> Bool {
  (depth, above) = (@depths[at], @previous_filled(at))
  opens_marks = @depths[above] < depth and not @texts[above].trim_end().ends_with("wrote:")
  @depth_under(end) > depth or (@depth_under(end) == depth and opens_marks)
}
