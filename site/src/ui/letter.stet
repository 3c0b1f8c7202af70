// The parts of a message as they're shown: who it's from, what it says, and what was changed.
import avatar { Avatar }
import icons { Icon }
import extra/diff_view
import extra/prose_diff

import ../mail/email { Attachment }
import ../mail/header { Header }
import ../mail/people { full_names, short_names }
import ../mail/wording { reflow, wording_of }

pub view Envelope(header: Header, children: view()) {
  <header class="envelope">
    <Avatar name={header.sender.short()}/>
    <div class="who">
      <b title={header.sender.full()}>{header.sender.short()}</b>
      <div class="when">{header.when()}</div>
      for (field, people) in [("To", header.to), ("Cc", header.cc), ("Bcc", header.bcc)] key field {
        if not people.is_empty() {
          <div class="recipients" title={full_names(people)}>"{field}: {short_names(people)}"</div>
        }
      }
    </div>
    children()
  </header>
}

pub view Body(text: Str) {
  if text.is_empty() {
    <p class="muted">"It has no text of its own."</p>
  } else {
    <p class="body">{reflow(text)}</p>
  }
}

pub view FileNames(files: [Attachment]) {
  if files.is_empty() { return }
  <ul class="bare files" aria-label="Attachments">
    for i, file in files key i { <li><Icon name={icons.paperclip}/>{file.name}</li> }
  </ul>
}

// `children` says what's being compared.
pub view Redline(before: Str, after: Str, children: view()) {
  <div class="redline">
    <p>children()</p>
    <diff_view.Prose
      class="changes"
      before={prose_diff.from_text(wording_of(before))}
      after={prose_diff.from_text(wording_of(after))}
      whole_text={true}
    />
  </div>
}
