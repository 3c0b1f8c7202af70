// The switches that a pile has to offer, each with the number of emails that have it.
import unicode

import ../mail/asides { Aside, Switch }
import ../mail/boilerplate { Boilerplate }
import ../mail/clutter { clutter_in }
import ../mail/document { Document }
import ../mail/email { Email }
import ../mail/phrases { phrase_of }
import ./case { Case }
import ./choices { Choices }
import ./sources { Place, places_in }

const suggested_words = 8
const suggested_messages = 3

// A phrase is its own example, and a switch that no email has lacks one.
pub data Offer { switch: Switch, emails: Int = 0, example: Text = "" }

pub data Offers { clutter: List<Offer>, suggested: List<Offer>, typed: List<Offer> }

// The long paragraphs that are in several messages while all switches are off.
pub fn suggestions_in(documents: Map<Text, Document>) -> List<Switch> {
  case = Case.of(documents)
  texts = by_text(case.emails)
  paragraphs = texts.keys().flat_map(text => paragraphs_in(text))
  long = paragraphs.filter(it => it.words().list().size >= suggested_words)
  finder = Boilerplate(long.map(it => Switch.phrase(it)))
  var messages = Map<Switch, Set<Size>>()
  for text, places in texts {
    numbers = places.map(place => place.passage(case.emails).message)
    for aside in finder.find(text) { messages.get_or_insert(aside.switch, Set()).extend(numbers) }
  }

  messages.keys().filter(switch => messages[switch].size >= suggested_messages)
}

// A phrase is counted wherever it would be set aside, with the other switches as they are.
pub fn offers_for(emails: [Email], suggestions: [Switch], choices: Choices) -> Offers {
  typed = choices.typed.map(it => Switch.phrase(it))
  kept = choices.on + suggestions + typed
  finder = Boilerplate(kept)
  var holders = Map.of(kept, it => (it, Set<Size>())), examples = Map<Switch, Text>()
  for text, places in by_text(emails) {
    clutter = clutter_in(text)
    for aside in clutter {
      if not examples.has(aside.switch) { examples[aside.switch] = words_around(aside, text) }
    }

    numbers = places.map(place => place.email)
    for switch in Set.of((clutter + finder.find(text)).map(aside => aside.switch)) {
      holders.get_or_insert(switch, Set()).extend(numbers)
    }
  }

  all = holders.map((switch, found) => {
    Offer { switch, emails: found.size, example: examples.get(switch) else "" }
  })

  Offers {
    clutter: all.filter(it => it.switch is not :phrase(_)).sorted_by(it => it.switch.order()),
    suggested: all
      .filter(it => it.switch is :phrase(_) and not typed.has(it.switch))
      .sorted_by(it => (-it.emails, it.switch.order())),
    typed: typed.map(switch => Offer { switch, emails: holders[switch].size }),
  }
}

// A long thread repeats each text many times.
fn by_text(emails: [Email]) -> Map<Text, List<Place>> {
  var found = Map<Text, List<Place>>()
  for place in places_in(emails) {
    found.get_or_insert(place.passage(emails).text, []).push(place)
  }

  found
}

fn paragraphs_in(text: Str) -> List<Text> {
  spaced = text.lines().map(line => if line.is_blank() { "" } else { line }).join("\n")
  spaced.split_text("\n\n").map(paragraph => phrase_of(paragraph))
}

fn words_around(aside: Aside, text: Str) -> Text {
  before = unicode.split_suffix_where(text[..aside.start], c => not c.is_space()).1
  after = unicode.split_prefix_where(text[aside.end..], c => not c.is_space()).0
  text[aside.start - before.size..aside.end + after.size].trim()
}
