// The text of an email that only comes as HTML, with ">" marks in place of its blockquotes.
import html

import ./wording { wording_of }

const unseen_tags: List<Text> = ["style", "script", "title"]
const cell_tags: List<Text> = ["td", "th"]

const block_tags: List<Text> = [
  "p", "div", "blockquote", "li", "tr", "pre", "hr", "h1", "h2", "h3", "h4", "h5", "h6",
]

// `unseen` has what's been read of a style sheet, a script or a title.
type Writer { text: Text = "", line: Text = "", depth: Int = 0, unseen: Text? = none }

pub fn of(source: Str) -> Text {
  var writer = Writer {}
  for token in html.tokens(source) {
    match token {
      :start(tag) => writer.open(tag.name, tag.is_self_closing)
      :end(name) => writer.close(name)
      :text(words) => if edit writer.unseen is some(held) {
        held.add(words)
      } else {
        writer.line.add(words)
      }
      else => {}
    }
  }

  // One that's never closed has swallowed the rest of the email, so that's kept, tags and all.
  writer.line.add(writer.unseen.take() else "")
  writer.end_block()
  writer.text
}

fn Writer.open(edit self, tag: Text, is_self_closing: Bool) {
  @unseen = if unseen_tags.has(tag) and not is_self_closing { "" } else { none }
  if tag == "br" { @end_line() }
  if block_tags.has(tag) { @end_block() }
  if cell_tags.has(tag) { @line.add(" ") }
  if tag == "blockquote" { @depth += 1 }
}

fn Writer.close(edit self, tag: Text) {
  @unseen = none
  if block_tags.has(tag) { @end_block() }
  if tag == "p" { @end_line() }
  if tag == "blockquote" and @depth > 0 { @depth -= 1 }
}

fn Writer.end_block(edit self) {
  if not @line.is_blank() { @end_line() }
}

fn Writer.end_line(edit self) {
  @text.add("{"> ".repeat(@depth)}{wording_of(@line)}\n")
  @line.clear()
}

expect of("<style>p \{}</style><div>A &amp;\n<b>B</b></div><blockquote>C<br>D</blockquote>E")
  == "A & B\n> C\n> D\nE\n"

expect of("<table><tr><td>1</td><td>2</td></tr></table></blockquote>3") == "1 2\n3\n"

expect of("<title><p>Don't ship.") == "<p>Don't ship.\n"
expect of("<style/>Don't ship.<style></style>") == "Don't ship.<style>\n"
