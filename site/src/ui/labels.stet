// The marks that go wherever a message is shown.
import ./desk

// Says which email a message is, or else that it's reconstructed.
pub view Provenance(message: Size) {
  found = desk.case.messages[message]

  if found.is_reconstructed() {
    <Stamp/>
  } else {
    <span class="bates muted one-line">{desk.case.emails[found.basis.email].label}</span>
  }
}

pub view Stamp() { <span class="stamp">"Reconstructed"</span> }

pub view Highlight(text: Str) { <mark class="highlight">{text}</mark> }
