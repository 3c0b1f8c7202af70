// The text of an email in HTML, with ">" marks in place of its blockquotes.
import html
import unicode

import ./wording { wording_of }

const unseen_tags: List<Text> = ["style", "script", "title"]
const cell_tags: List<Text> = ["td", "th"]
const strike_tags: List<Text> = ["s", "strike", "del"]

const block_tags: List<Text> = [
  "p", "div", "blockquote", "li", "tr", "pre", "hr", "h1", "h2", "h3", "h4", "h5", "h6",
]

type Writer {
  text: Text = "",
  line: Text = "",
  depth: Int = 0,
  // What's been read of a style sheet, a script or a title.
  unseen: Text? = none,
  // How many of each tag that strikes words out are open, and the words that await their brackets.
  strikes: Map<Text, Int> = Map(),
  struck: Text = "",
}

pub fn of(source: Str) -> Text {
  var writer = Writer {}
  for token in html.tokens(source) {
    match token {
      :start(tag) => writer.open(tag.name, tag.is_self_closing)
      :end(name) => writer.close(name)
      :text(words) => if edit writer.unseen is some(held) {
        held.add(words)
      } else {
        writer.add(words.replace("\n", " "))
      }
      else => {}
    }
  }

  // One that's never closed has swallowed the rest of the email, so that's kept, tags and all.
  writer.add((writer.unseen.take() else "").replace("\n", " "))
  writer.end_block()
  writer.text
}

fn Writer.open(edit self, tag: Text, is_self_closing: Bool) {
  @unseen = if unseen_tags.has(tag) and not is_self_closing { "" } else { none }
  if tag == "br" { @add("\n") }
  if block_tags.has(tag) { @end_block() }
  if cell_tags.has(tag) { @add(" ") }
  if strike_tags.has(tag) and not is_self_closing { @strikes.get_or_insert(tag, 0) += 1 }
  if tag == "blockquote" { @depth += 1 }
}

fn Writer.close(edit self, tag: Text) {
  @unseen = none
  if block_tags.has(tag) { @end_block() }
  if tag == "p" { @end_line() }
  if tag == "blockquote" and @depth > 0 { @depth -= 1 }
  if edit @strikes.get(tag) is some(open) and open > 0 { open -= 1 }
  if not @is_striking() { @end_strike() }
}

fn Writer.is_striking(self) -> Bool { @strikes.any((_, open) => open > 0) }

fn Writer.add(edit self, text: Str) {
  if @is_striking() { @struck.add(text) } else { @write(text) }
}

fn Writer.write(edit self, text: Str) {
  for i, line in text.split_text("\n") {
    if i > 0 { @end_line() }
    @line.add(line)
  }
}

// The spacing at either end stays outside the brackets.
fn Writer.end_strike(edit self) {
  struck = replace(edit @struck, "")
  words = unicode.trim(struck)
  @write(if struck.is_blank() { struck } else { struck.replace_first(words, "[struck: {words}]") })
}

// The next block may be someone else's, so no brackets run on into it.
fn Writer.end_block(edit self) {
  @end_strike()
  if not @line.is_blank() { @end_line() }
}

fn Writer.end_line(edit self) {
  @text.add("{"> ".repeat(@depth)}{wording_of(@line)}\n")
  @line.clear()
}

expect of("<style>p \{}</style><div>A &amp;\n<b>B</b></div><blockquote>C<br>D</blockquote>E")
  == "A & B\n> C\n> D\nE\n"

expect of("<table><tr><td>1</td><td>2</td></tr></table></blockquote>3") == "1 2\n3\n"

expect of("<title><p>Don't ship.") == "<p>Don't ship.\n"
expect of("<style/>Don't ship.<style></style>") == "Don't ship.<style>\n"
