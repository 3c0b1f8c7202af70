// Finds the places where a phrase fills whole lines of a passage.
import ./asides { Aside, Switch, fills_lines, remainder }
import ./clutter { clutter_in }
import ./stamps { read_stamp }
import ./wording { wording_of }

// A line that has words, and its place in the text.
data Line { start: Size, end: Size, wording: Text }

// A pile can have thousands of phrases. So each is looked up by its wording, and `sizes` says how
// long the wordings are that begin with each word.
pub type Phrases {
  by_wording: Map<Text, List<Switch>> = Map(),
  sizes: Map<Text, Set<Size>> = Map(),
}

pub spec fn Phrases.has(self, switch: Switch) -> Bool {
  any _, switches in @by_wording { switches.has(switch) }
}

pub spec fn Phrases.are_among(self, on: Set<Switch>) -> Bool {
  every _, switches in @by_wording {
    every switch in switches { on.has(switch) }
  }
}

// The form in which a phrase is kept, so that wrapping it anew doesn't make another. A stamp keeps
// its own line, or it would no longer be one.
pub fn phrase_of(text: Str) -> Text {
  var phrase = "", is_under_stamp = false
  for line in text.lines() {
    if line.is_blank() { continue }
    is_stamp = read_stamp(line) is not none
    if not phrase.is_empty() {
      phrase.add(if is_stamp or is_under_stamp { "\n" } else { " " })
    }

    phrase.add(wording_of(line))
    is_under_stamp = is_stamp
  }

  phrase
}

// The phrases among these switches. The others set aside their clutter in a phrase too.
pub fn Phrases.new(on: Set<Switch>) -> Phrases {
  claim result.are_among(on)

  var phrases = Phrases {}
  for switch in on {
    :phrase(text) = switch else continue
    clutter = clutter_in(text).filter(aside => on.has(aside.switch))
    for wording in [wording_of(text), wording_of(remainder(text, clutter))] {
      phrases.by_wording.get_or_insert(wording, []).push_unique(switch)
      phrases.sizes.get_or_insert(wording.cut(' ').0, Set()).add(wording.size)
    }
  }

  phrases
}

// `clutter` is what the other switches set aside in the text.
pub fn Phrases.find(self, text: Str, clutter: [Aside]) -> List<Aside> {
  claim every aside in result {
    @has(aside.switch) and fills_lines(aside.start, aside.end, text)
  }

  if @by_wording.is_empty() { return [] }

  // The text is tried as it's written too, since a phrase may have a stamp's number in mid-line.
  var found = @among(lines_in(text, []))
  if not clutter.is_empty() { found += @among(lines_in(text, clutter)) }
  found
}

fn Phrases.among(self, lines: [Line]) -> List<Aside> {
  claim every aside in result { @has(aside.switch) and spans(aside, lines) }

  // For each place in `joined` where a line ends, where it ends in the text.
  var joined = "", ends = Map<Int, Size>()
  for line in lines {
    invariant every _, end in ends {
      any last in lines { end == last.end }
    }

    joined.add(line.wording)
    ends[joined.size] = line.end
    joined.push(' ')
  }

  var found = List<Aside>(), at = 0
  for line in lines {
    if @sizes.get(line.wording.cut(' ').0) is some(sizes) {
      for size in sizes {
        end = ends.get(at + size) else continue
        switches = @by_wording.get(joined[at..at + size]) else continue
        found += switches.map(switch => Aside { start: line.start, end, switch })
      }
    }

    at += line.wording.size + 1
  }

  found
}

spec fn spans(aside: Aside, lines: [Line]) -> Bool {
  (any first in lines { aside.start == first.start })
    and any last in lines { aside.end == last.end }
}

// The lines without their clutter. A line break that goes with a link ends no line.
fn lines_in(text: Str, clutter: [Aside]) -> List<Line> {
  claim every line in result { fills_lines(line.start, line.end, text) }

  in_order = clutter.sorted_by(aside => aside.start)
  var lines = List<Line>(), start = 0, used = 0
  for end in 0..=text.size {
    if end < text.size and text[end] != '\n' { continue }
    own = in_order[used..in_order.partition_point(aside => aside.start <= end)]
    if own.last() is some(last) and last.end > end { continue }
    shifted = own.map(it => Aside { ..it, start: it.start - start, end: it.end - start })
    wording = wording_of(remainder(text[start..end], shifted))
    if not wording.is_blank() { lines.push(Line { start, end, wording }) }
    start = end + 1
    used += own.size
  }

  lines
}
