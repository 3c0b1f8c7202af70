// The parts of a message as they're shown: who it's from, what it says, and what was changed.
// An Envelope draws a reconstructed message's label and a Body draws its sources, so that no screen
// can use them and leave those out.
import avatar { Avatar }
import icons { Icon }
import extra/diff_view
import extra/prose_diff

import ../case/origins { origin_of }
import ../mail/email { Attachment, Passage }
import ../mail/header { Header }
import ../mail/names { words_for_initials }
import ../mail/people { full_names, short_names }
import ../mail/wording { reflow }
import ./desk
import ./labels { Citations, Dimmed, Provenance }

// A message is shown at the center of a conversation, as an original to request, or inside an
// email.
pub type Setting = central | wanted | in_email

// In an email, `children` has any other marks.
pub view Envelope(message: Size, header: Header, setting: Setting, children: view()) {
  <header class="envelope">
    <Avatar name={words_for_initials(header.sender.short())}/>
    <div class="who">
      <b title={header.sender.full()}>{header.sender.short()}</b>
      <div class="when">{header.when()}</div>
      if is_more_than_a_name(header) { <div class="senders">"From: {header.from_line()}"</div> }
      for (field, people) in [("To", header.to), ("Cc", header.cc), ("Bcc", header.bcc)] key field {
        if not people.is_empty() {
          <div class="recipients" title={full_names(people)}>"{field}: {short_names(people)}"</div>
        }
      }
    </div>
    <div class.marks={setting == :in_email} class.label={setting != :in_email}>
      <Provenance message={message} names_the_email={setting != :in_email}/>
      children()
    </div>
  </header>
}

// Whether the sender's name alone would mislead. A name with an address in it can be a disguise.
fn is_more_than_a_name(header: Header) -> Bool {
  not header.agents.is_empty() or not header.coauthors.is_empty() or header.sender.name.has('@')
}

pub view Body(
  message: Size,
  passage: Passage,
  files: [Attachment],
  setting: Setting,
  children: view(),
) {
  match (origin_of(desk.case, message), setting) {
    (:handed_over(_), _) => {
      <Contents passage={passage} files={files}/>
      children()
    }
    (:reconstructed(sources), :central) => {
      <p class="absence">
        if may_be_in_pile(message) {
          "The original may not have been handed over."
        } else {
          "The original was never handed over."
        }
        " This text is rebuilt from what's quoted in "
        <Citations sources={sources}/>
      </p>
      <Contents passage={passage} files={files}/>
      children()
    }
    (:reconstructed(sources), :wanted) => {
      <Contents passage={passage} files={files}/>
      <div class="row">"Survives in " <Citations sources={sources}/> children()</div>
    }
    (:reconstructed(sources), :in_email) => {
      <Contents passage={passage} files={files}/>
      children()
      <p class="survives">
        if may_be_in_pile(message) {
          "May not have been handed over."
        } else {
          "Never handed over."
        }
        " It survives in "
        <Citations sources={sources}/>
      </p>
    }
  }
}

fn may_be_in_pile(reconstructed: Size) -> Bool {
  not desk.case.lookalikes_of(reconstructed).is_empty()
}

view Contents(passage: Passage, files: [Attachment]) {
  if passage.text.is_empty() {
    <p class="muted">"It has no text of its own."</p>
  } else {
    <p class="body"><Dimmed text={reflowed_in_place(passage.text)} asides={passage.asides}/></p>
  }
  if files.is_empty() { return }
  <ul class="bare files" aria-label="Attachments">
    for i, file in files key i { <li><Icon name={icons.paperclip}/>{file.name}</li> }
  </ul>
}

// Asides go by position. Reflowing moves nothing, but drops a byte order mark at the start.
fn reflowed_in_place(text: Str) -> Text {
  if text.starts_with("\u{feff}") { "\u{feff}{reflow(text)}" } else { reflow(text) }
}

// Shows how two wordings differ. `children` says what's being compared.
pub view Redline(before: Str, after: Str, children: view()) {
  <div class="redline">
    <p>children()</p>
    <diff_view.Prose
      class="changes"
      before={prose_diff.from_text(before)}
      after={prose_diff.from_text(after)}
      whole_text={true}
    />
  </div>
}
