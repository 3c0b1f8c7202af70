// The marks that go wherever a message is shown.
import ../case/origins { Citation, cite, origin_of }
import ../case/sources { Place }
import ../mail/asides { Aside, runs_of }
import ./desk

// Says which email a message is, or else that it's reconstructed.
pub view Provenance(message: Size, names_the_email: Bool = true) {
  match origin_of(desk.case, message) {
    :reconstructed(_) => <ReconstructedLabel/>
    :handed_over(label) => if names_the_email {
      <span class="origin bates muted one-line" title={label}>{label}</span>
    }
  }
}

pub view ReconstructedLabel() { <span class="stamp">"Reconstructed"</span> }

pub view Highlight(text: Str) { <mark class="highlight">{text}</mark> }

// Text, with what's set aside dimmed.
pub view Dimmed(text: Str, asides: [Aside]) {
  for i, run in runs_of(text, asides) key i {
    if run.is_set_aside {
      <span class="set-aside" title="Set aside as boilerplate">{run.text}</span>
    } else {
      {run.text}
    }
  }
}

// Buttons that each open an email at one of these places.
pub view SourceLinks(places: [Place]) { <Citations sources={cite(desk.case, places)}/> }

pub view Citations(sources: [Citation]) {
  <span class="sources">
    for source in sources key (source.place.email, source.place.position) {
      <button
        class="small bates"
        aria-label="Open {source.label}"
        on.click={desk.inspect(source.place)}
      >
        {source.label}
      </button>
    }
  </span>
}
