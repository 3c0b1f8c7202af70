// Finds what the switches that are on set aside in a passage.
import ./asides { Aside, Switch }
import ./clutter { clutter_in }

pub type Boilerplate { pub readonly on: Set<Switch> }

pub fn Boilerplate.new(on: [Switch] = []) -> Boilerplate { Boilerplate { on: Set.of(on) } }

pub fn Boilerplate.find(self, text: Str) -> List<Aside> {
  if @on.is_empty() { return [] }
  clutter_in(text).filter(aside => @on.has(aside.switch))
}
