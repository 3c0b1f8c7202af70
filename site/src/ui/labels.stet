// The marks that go wherever a message is shown.
import ../case/sources { Place }
import ./desk

// Says which email a message is, or else that it's reconstructed.
pub view Provenance(message: Size) {
  found = desk.case.messages[message]

  if found.is_reconstructed() {
    <Stamp/>
  } else {
    label = desk.case.emails[found.basis.email].label
    <span class="origin bates muted one-line" title={label}>{label}</span>
  }
}

pub view Stamp() { <span class="stamp">"Reconstructed"</span> }

pub view Highlight(text: Str) { <mark class="highlight">{text}</mark> }

// Buttons that each open an email at one of these places.
pub view SourceLinks(places: [Place]) {
  <span class="sources">
    for place in places key (place.email, place.position) {
      label = desk.case.emails[place.email].label
      <button class="small bates" aria-label="Open {label}" on.click={desk.inspect(place)}>
        {label}
      </button>
    }
  </span>
}
