// The page's state: which pile is open, what's been worked out from it, and where the reader is.
// Her place is kept in the address, so that Back retraces the links that she followed.
import router

import ../case/case { Case }
import ../case/sources { Place }
import ../case/verdicts { reading_list, verdicts_of }
import ../mail/document { Document }
import ../sample/northgate
import ./own_pile
import ./switches

pub table Pile | label: Str      | title: Str {
  invented     | "Invented case" | northgate.title
  own          | "My pile"       | "The emails that you added"
}

pub table Screen | title: Str {
  conversations  | "Conversations"
  reading        | "Reading list"
  missing        | "Missing originals"
  emails         | "All emails"
  boilerplate    | "Boilerplate"
}

pub live pile = Pile.from_name(router.query("case") else "")
pub live screen = Screen.from_name(router.query("view") else "") else :conversations

pub live documents: Map<Text, Document> = match @pile {
  some(:invented) => Map.of(northgate.documents(), document => (document.label, document))
  some(:own) => own_pile.documents
  none => Map()
}

pub live case = Case.of(@documents, on: switches.on)
pub live to_read = reading_list(@case)
pub live verdicts = verdicts_of(@case)

// The message whose links are being followed. It's none only if the pile is empty.
pub live central = @case.find(router.query("message") else "") else @case.starting_point()

// The email that's open in a dialog, by its id, and the passage in it that was asked for.
var inspected: (Text, Size)? = none

pub live inspected_place: Place? = {
  (id, position) = try @inspected
  Place { email: try @case.emails.find_where(email => email.id == id), position }
}

pub fn inspect(place: Place) { @inspected = (@case.emails[place.email].id, place.position) }

pub fn stop_inspecting() { @inspected = none }

task close_on_back {
  restart on router.url

  stop_inspecting()
}

pub fn open(chosen: Pile) { router.push("?case={chosen.name}") }

pub fn show(chosen: Screen) { go(chosen, router.query("message") else "") }

pub fn center_on(message: Size) { go(:conversations, @case.bookmark(message)) }

fn go(chosen: Screen, bookmark: Str) {
  stop_inspecting()
  router.step("?case={@pile?.name else ""}&view={chosen.name}&message={bookmark}")
}
