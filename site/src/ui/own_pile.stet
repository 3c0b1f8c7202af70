// The emails that the reader has added. They're kept in her browser, by their ids.
import storage

import ../mail/document { Document }

const label_prefix = "DOC-"

live saved = storage.records<Document>("documents")

pub live documents = @saved.all
pub live is_loading = @saved.is_loading
pub live is_incomplete = @saved.is_unavailable or not @saved.unreadable.is_empty()

// Returns how many of them were new.
pub fn add(arrivals: [Document]) -> Int {
  var number = last_number(), added = 0
  for document in arrivals {
    id = document.id()
    if @saved.all.has(id) { continue }
    var labeled = document
    if labeled.label.is_empty() {
      number += 1
      labeled.label = "{label_prefix}{number.zero_pad(3)}"
    }

    @saved.set(id, labeled)
    added += 1
  }

  added
}

pub fn remove(id: Str) { @saved.remove(id) }

fn last_number() -> Int {
  numbers =
    @saved.all.filter_map((_, it) => u32.of(try it.label.strip_prefix(label_prefix)?.to_int()))
  numbers.max() else 0
}
