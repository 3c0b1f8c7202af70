// What's set aside in the pile that's open. Each pile's choices are kept in the browser.
import storage

import ../case/choices { Choices }
import ../mail/asides { Switch }
import ./desk

live own = storage.slot("boilerplate", Choices {})
live invented = storage.slot("invented-boilerplate", Choices {})

pub live choices = if desk.pile == :invented { @invented.value } else { @own.value }
pub live on = @choices.on

pub fn turn(switch: Switch, is_on: Bool) { change(it => it.turn(switch, is_on)) }

// Returns false if the phrase is blank.
pub fn add_phrase(text: Str) -> Bool { change(it => it.add_phrase(text)) }

pub fn remove_phrase(phrase: Text) { change(it => it.remove_phrase(phrase)) }

fn change<R: Owned>(make_change: pure fn(edit Choices) -> R) -> R {
  if desk.pile == :invented { @invented.change(make_change) } else { @own.change(make_change) }
}
