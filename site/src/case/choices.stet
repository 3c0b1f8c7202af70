// What the reader has chosen to set aside in one pile. This is saved.
import json { Json }

import ../mail/asides { Switch }
import ../mail/phrases { phrase_of }

// `typed` has the phrases that she typed, whether they're on or off.
pub data Choices { on: List<Switch> = [], typed: List<Text> = [] }
pub Choices is Json

pub fn Choices.turn(edit self, switch: Switch, is_on: Bool) {
  claim @on.has(switch) == is_on and @typed == old @typed
  claim every other: Switch { other == switch or @on.has(other) == (old @on).has(other) }

  if is_on { @on.push_unique(switch) } else { @on.retain(other => other != switch) }
}

// Returns false if the phrase is blank.
pub fn Choices.add_phrase(edit self, text: Str) -> Bool {
  if text.is_blank() { return false }
  phrase = phrase_of(text)
  @turn(:phrase(phrase), true)
  @typed.push_unique(phrase)
  true
}

pub fn Choices.remove_phrase(edit self, phrase: Text) {
  @turn(:phrase(phrase), false)
  @typed.retain(other => other != phrase)
}
