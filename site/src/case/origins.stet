// What the page says about where a message comes from. Every label and link is drawn from this.
import ./case { Case }
import ./sources { Place, are_sources_of }

// A passage, and the label of the email that has it.
pub data Citation { place: Place, label: Text }

pub type Origin = handed_over(label: Text) | reconstructed(sources: List<Citation>)

pub fn origin_of(case: Case, message: Size) -> Origin {
  claim (result is :reconstructed(_)) == every email in case.emails { email.message() != message }
  claim if result is :handed_over(label) {
    any email in case.emails { email.message() == message and email.label == label }
  }

  // It cites every quotation of the message and nothing else, and there's always one.
  claim if result is :reconstructed(sources) {
    sources.size > 0
      and are_sources_of(sources.map(it => it.place), message, case.emails)
      and every source in sources { source.label == case.emails[source.place.email].label }
  }

  found = case.messages[message]
  if not found.is_reconstructed() { return :handed_over(case.emails[found.basis.email].label) }
  :reconstructed(cite(case, found.sources.places))
}

pub fn cite(case: Case, places: [Place]) -> List<Citation> {
  claim result.map(it => it.place) == places
  claim every it in result {
    it.place.email < case.emails.size and it.label == case.emails[it.place.email].label
  }

  places.map(place => Citation { place, label: case.emails[place.email].label })
}
