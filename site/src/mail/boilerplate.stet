// Finds what the switches that are on set aside in a passage.
import ./asides { Aside, Switch }
import ./clutter { clutter_in }
import ./phrases { Phrases }

pub type Boilerplate { pub readonly on: Set<Switch>, phrases: Phrases }

pub fn Boilerplate.new(on: [Switch] = []) -> Boilerplate {
  switches = Set.of(on)
  Boilerplate { phrases: Phrases(switches), on: switches }
}

pub fn Boilerplate.find(self, text: Str) -> List<Aside> {
  if @on.is_empty() { return [] }
  clutter = clutter_in(text).filter(aside => @on.has(aside.switch))
  clutter + @phrases.find(text, clutter)
}
