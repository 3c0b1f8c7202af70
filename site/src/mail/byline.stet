// Who a message is from. "X on behalf of Y" is Y's message.
import unicode

import ./entries { padding }
import ./people { Person, parse_authors }
import ./tokens { has_address }
import ./wording { split_words, wording_of }

const phrase = "on behalf of"

// The message is the sender's. `coauthors` has anyone whom the line names after them, and `agents`
// has those who sent it on their behalf.
pub data Byline { sender: Person, coauthors: List<Person>, agents: List<Person> }

pub fn parse_byline(line: Str) -> Byline {
  (before, after) = cut_at_phrase(line) else ("", "{line}")
  var authors = parse_authors(after), agents = parse_authors(before).filter(it => it.is_known())
  if edit agents.last() is some(agent) and is_agents_address(authors[0], agent) {
    agent.address = replace(edit authors[0].address, "")
  }

  Byline { sender: authors[0], coauthors: authors[1..].list(), agents }
}

pub fn begins_on_behalf(line: Str) -> Bool { line.trim().lower_ascii().starts_with(phrase) }

// The parts for X and for Y, without the semicolons that Outlook prints around the phrase.
fn cut_at_phrase(line: Str) -> (Text, Text)? {
  if not line.lower_ascii().contains("behalf") { return none }
  text = wording_of(line)
  lowered = text.lower_ascii()
  (start, some(_)) = lowered.cut_last_text(phrase) else return none
  (before, after) = (text[..start.size], text[start.size + phrase.size..])
  edges = [before.char_list().last(), after.char_list().first()].filter_map(it => it)
  if after.trim_chars(padding).is_empty() or edges.any(it => unicode.is_letter(it)) { return none }

  // If the phrase is in X's name, as in "X (on behalf of Y) <x@a.example>", the address is X's.
  closer = if before.count("\"") % 2 == 1 { "\"" } else { ")" }
  is_in_name = closer == "\"" or before.count("(") > before.count(")")
  if is_in_name and not has_address(before) and after.cut_text(closer) is (name, some(rest)) {
    return ("{before.trim_end_chars(ascii_set(" ("))}{rest}", "{name.trim_chars(padding)}")
  }

  ("{before.trim_chars(padding)}", "{after.trim_chars(padding)}")
}

// Whether the address after Y's name is X's. It can be given twice, or be the only one and spell
// X's name.
fn is_agents_address(author: Person, agent: Person) -> Bool {
  if author.name.is_empty() or author.address.is_empty() { return false }
  if not agent.address.is_empty() { return agent.address == author.address }
  spells(author.address, agent.name) and not spells(author.address, author.name)
}

fn spells(address: Str, name: Str) -> Bool {
  lowered = unicode.lower(name)
  split_words(lowered).any(word => word.size > 2 and address.cut('@').0.contains(word))
}
