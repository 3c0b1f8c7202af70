// How alike a quotation's words are to those of other messages.
import unicode

// The likeness of two texts that have the same words.
pub const same_percent = 100

// Two texts are alike if this percentage of the longer one's words are in the other.
pub const alike_percent = 60

// So are they if the shorter has a few words, and nearly all of those are in the longer.
const excerpt_words = 3
const excerpt_percent = 85

// A quotation with no date is compared with every message, so each message's vocabulary is kept,
// with a number for each word.
pub type Lexicon { numbers: Map<Text, Size> = Map(), by_message: Map<Size, List<Size>> = Map() }

pub fn Lexicon.new() -> Lexicon { Lexicon {} }

// Call this when a message's wording changes.
pub fn Lexicon.forget(edit self, message: Size) { _ = @by_message.swap_remove(message) }

// A percentage for each of these messages, which are given with their wordings.
pub fn Lexicon.likenesses(edit self, quoted: Str, messages: [(Size, Str)]) -> List<Int> {
  if messages.all(it => it.1 == quoted) { return List.filled(messages.size, same_percent) }
  for (message, wording) in messages {
    if not @by_message.has(message) { @by_message[message] = @vocabulary(wording) }
  }

  own = @vocabulary(quoted)
  var is_quoted = List.filled(@numbers.size, false)
  for word in own { is_quoted[word] = true }

  messages.map(((message, wording)) => {
    if wording == quoted { return same_percent }
    theirs = @by_message[message]
    percent(theirs.count(word => is_quoted[word]), own.size, theirs.size)
  })
}

fn Lexicon.vocabulary(edit self, text: Str) -> List<Size> {
  lowered = unicode.lower(text)
  words = unicode.split_where(lowered, c => not unicode.is_word_char(c))
  var found = Set<Size>()
  for word in words {
    next = @numbers.size
    if not word.is_empty() { found.add(@numbers.get_or_insert(word, next)) }
  }

  found.keys()
}

// An excerpt only just counts as alike, so that a closer match is preferred.
fn percent(shared: Int, first: Int, second: Int) -> Int {
  if shared == 0 { return 0 }
  of_longer = 100 * shared / max(first, second)
  is_excerpt = shared >= excerpt_words and 100 * shared >= excerpt_percent * min(first, second)
  if is_excerpt { max(of_longer, alike_percent) } else { of_longer }
}
