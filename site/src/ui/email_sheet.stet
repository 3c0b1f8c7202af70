// A whole email as it was handed over, with each of its quotations marked up.
import icons { Icon }
import widgets/dialog

import ../case/sources { Place }
import ../mail/email { Attachment }
import ./desk
import ./labels { Highlight, SourceLinks }
import ./message_parts { Body, Envelope, Redline }
import ./progress

// `sought` is the position of a quotation to point out.
pub view EmailSheet(email: Size, sought: Size = 0) {
  found = desk.case.emails[email]
  text = desk.documents[found.id].text
  is_interleaved = found.passages.any(it => it.is_interleaved)

  <div class="sheet">
    if is_interleaved {
      <p>"Its answers are written between the lines that they answer, so here it is in order:"</p>
      <pre>{text}</pre>
    }
    for position in 0..found.passages.size {
      <Layer place={Place { email, position }} is_sought={position > 0 and position == sought}/>
    }
    if not is_interleaved {
      <details><summary>"The plain text of {found.label}"</summary><pre>{text}</pre></details>
    }
  </div>
}

view Layer(place: Place, is_sought: Bool) {
  passage = place.passage(desk.case.emails)
  message = desk.case.messages[passage.message]
  is_misquoted = desk.case.is_misquoted(place)

  <section
    id={if is_sought { "sought" }}
    class="layer"
    class.quoted={place.is_quotation()}
    class.reconstructed={message.is_reconstructed()}
  >
    <Envelope message={passage.message} header={passage.header} setting={:in_email}>
      if is_misquoted { <Highlight text="Words changed"/> }
      if progress.read_elsewhere(place) is some(label) {
        <small class="seen">"Already read in {label}"</small>
      }
      <button class="link to-map" on.click={desk.center_on(passage.message)}>
        "Show on the map"
      </button>
    </Envelope>
    if not passage.header.subject.is_empty() { <b>{passage.header.subject}</b> }
    for i, field in place.extra_fields(desk.case.emails) key i {
      <p class="extra-field">{field}</p>
    }
    <Body message={passage.message} passage={passage} files={files_at(place)} setting={:in_email}>
      if is_misquoted {
        <Redline before={desk.case.basis_of(passage.message).wording} after={passage.wording}>
          <b>"How this differs from "</b>
          <SourceLinks places={[message.basis]}/>
        </Redline>
      }
    </Body>
  </section>
}

fn files_at(place: Place) -> List<Attachment> {
  if not place.is_quotation() { return desk.case.emails[place.email].attachments }
  place.passage(desk.case.emails).header.attachments.map(name => Attachment { name })
}

pub view EmailDialog(place: Place) {
  task reveal_sought { Window.scroll_into_view("sought") }

  label = desk.case.emails[place.email].label

  <dialog.Dialog class="email-dialog" aria-label="Email {label}" on.close={desk.stop_inspecting()}>
    <div class="title">
      <h2>{label}</h2>
      <button class="ghost icon" aria-label="Close" on.click={desk.stop_inspecting()}>
        <Icon name={icons.x}/>
      </button>
    </div>
    <div class="pages"><EmailSheet email={place.email} sought={place.position}/></div>
  </dialog.Dialog>
}
