// Finds what the switches that are on set aside in a passage.
import ./asides { Aside, Switch, is_in_place }
import ./clutter { clutter_in }
import ./phrases { Phrases }

pub type Boilerplate { pub readonly on: Set<Switch>, phrases: Phrases }
  claim @phrases.are_among(@on)

pub fn Boilerplate.new(on: [Switch] = []) -> Boilerplate {
  claim every switch: Switch { result.on.has(switch) == on.has(switch) }

  switches = Set.of(on)
  Boilerplate { phrases: Phrases(switches), on: switches }
}

// Nothing is set aside but by a switch that's on.
pub spec fn Boilerplate.allows(self, asides: [Aside]) -> Bool {
  every aside in asides { @on.has(aside.switch) }
}

pub fn Boilerplate.find(self, text: Str) -> List<Aside> {
  claim @allows(result) and every aside in result { is_in_place(aside, text) }

  if @on.is_empty() { return [] }
  clutter = clutter_in(text).filter(aside => @on.has(aside.switch))
  clutter + @phrases.find(text, clutter)
}
