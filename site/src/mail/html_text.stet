// The text of an email that only comes as HTML, with ">" marks in place of its blockquotes.
import html

import ./wording { wording_of }

const unseen_tags: List<Text> = ["style", "script", "title"]
const cell_tags: List<Text> = ["td", "th"]

const block_tags: List<Text> = [
  "p", "div", "blockquote", "li", "tr", "pre", "hr", "h1", "h2", "h3", "h4", "h5", "h6",
]

type Writer { text: Text = "", line: Text = "", depth: Int = 0, is_unseen: Bool = false }

pub fn of(source: Str) -> Text {
  var writer = Writer {}
  for token in html.tokens(source) {
    match token {
      :start(tag) => writer.open(tag.name)
      :end(name) => writer.close(name)
      :text(words) if not writer.is_unseen => writer.line.add(words)
      else => {}
    }
  }

  writer.end_block()
  writer.text
}

fn Writer.open(edit self, tag: Text) {
  @is_unseen = unseen_tags.has(tag)
  if tag == "br" { @end_line() }
  if block_tags.has(tag) { @end_block() }
  if cell_tags.has(tag) { @line.add(" ") }
  if tag == "blockquote" { @depth += 1 }
}

fn Writer.close(edit self, tag: Text) {
  @is_unseen = false
  if block_tags.has(tag) { @end_block() }
  if tag == "p" { @end_line() }
  if tag == "blockquote" and @depth > 0 { @depth -= 1 }
}

fn Writer.end_block(edit self) {
  if not @line.is_blank() { @end_line() }
}

fn Writer.end_line(edit self) {
  @text.add("{"> ".repeat(@depth)}{wording_of(@line)}\n")
  @line.clear()
}

expect of("<style>p \{}</style><div>A &amp;\n<b>B</b></div><blockquote>C<br>D</blockquote>E")
  == "A & B\n> C\n> D\nE\n"

expect of("<table><tr><td>1</td><td>2</td></tr></table></blockquote>3") == "1 2\n3\n"
