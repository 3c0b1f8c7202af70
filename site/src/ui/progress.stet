// Which emails have been read. It's kept in the browser, by their ids.
import json { Json }
import storage

import ../case/sources { Place }
import ./desk

data Progress { read: List<Text> = [] }
Progress is Json

live saved = storage.slot("progress", Progress {})
live read_ids = Set.of(@saved.value.read)

pub fn is_read(email: Int) -> Bool { @read_ids.has(desk.case.emails[email].id) }

pub fn set_read(email: Int, has_read: Bool) {
  id = copy desk.case.emails[email].id
  @saved.change(it => if has_read {
    it.read.push_unique(copy id)
  } else {
    it.read.retain(other => other != id)
  })
}

// The label of another email, which has been read, that has this passage word for word, with any
// extra lines in its header and any phrases that are set aside in it.
pub fn read_elsewhere(place: Place) -> Text? {
  emails = desk.case.emails
  passage = place.passage(emails)
  extra = place.extra_fields(emails)
  phrases = passage.asides.map(it => it.switch).filter(it => it is :phrase(_))
  found = try desk.case.messages[passage.message].sources.places.first_where(other => {
    other.email != place.email
      and is_read(other.email)
      and other.passage(emails).wording == passage.wording
      and extra.all(field => other.extra_fields(emails).has(field))
      and phrases.all(phrase => other.passage(emails).asides.any(it => it.switch == phrase))
  })

  emails[found.email].label
}
