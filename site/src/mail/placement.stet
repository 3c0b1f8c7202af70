// What it means for splitting an email to lose nothing. Only claims use this.
import ./email { Passage }
import ./wording { ink }

// Where a line went, and what was left of it without its marks.
pub type Home = text(passage: Size) | heading(passage: Size) | nowhere
pub data Placed { text: Text, home: Home }

// Each line is whole in the text or the heading of just one passage, apart from its spacing and its
// ">" marks. The passages have their lines in order, and have nothing else.
pub spec fn keeps_every_line(passages: [Passage], lines: [Text]) -> Bool {
  opaque
  any placed: List<Placed> { accounts_for(placed, passages, lines) }
}

pub spec fn accounts_for(placed: [Placed], passages: [Passage], lines: [Text]) -> Bool {
  placed.size == lines.size
    and (every i in 0..lines.size {
      is_unmarked(placed[i].text, lines[i]) and has_a_home(placed[i], passages.size)
    })
    and every p in 0..passages.size {
      ink(passages[p].text) == ink_at(:text(p), placed)
        and ink(passages[p].heading) == ink_at(:heading(p), placed)
    }
}

pub spec fn has_a_home(line: Placed, passages: Int) -> Bool {
  match line.home {
    :text(p) | :heading(p) => p < passages
    :nowhere => ink(line.text).size == 0
  }
}

pub spec fn ink_at(home: Home, placed: [Placed]) -> [Int] {
  claim if (every line in placed { line.home != home }) { result.size == 0 }

  last = placed.last() else return []
  ink_at(home, placed[..placed.size - 1]) + if last.home == home { ink(last.text) } else { [] }
}

pub spec fn is_unmarked(text: [u8], line: [u8]) -> Bool {
  text.size <= line.size
    and line[line.size - text.size..] == text
    and every i in 0..line.size - text.size { line[i] is '>' | ' ' }
}

pub proof fn goes_by_the_words(a: [Passage], b: [Passage], lines: [Text]) {
  require keeps_every_line(a, lines) and a.size == b.size
  require every p in 0..a.size { a[p].text == b[p].text and a[p].heading == b[p].heading }
  claim keeps_every_line(b, lines)
}
