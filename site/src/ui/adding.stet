// The dialog for pasting emails in, or opening files of them.
import icons { Icon }
import uploads
import widgets/dialog
import widgets/toasts

import ../mail/document { Document }
import ../mail/intake { Refusal, read_documents }
import ./desk
import ./own_pile

const example = """
  From: Ann Lee <ann@example.com>
  Sent: March 4, 2025 2:05 PM
  To: Bo Kim
  Subject: RE: The bolts
  Attachments: order.pdf

  Ship them anyway.

  On Mar 4, 2025 at 9:12 AM, Bo Kim wrote:
  > They failed the test.
  """

type Preview = blank | refused(Refusal) | found(List<Document>)

pub var is_open = false

// The draft outlives the dialog, so that a stray click doesn't lose a long paste.
var draft = ""
var problems = List<Text>()

pub fn open() {
  @problems = []
  @is_open = true
}

pub view AddDialog() {
  live preview = preview_of(@draft)

  <dialog.Dialog class="adding" aria-label="Add emails to your pile" on.close={@is_open = false}>
    <h2>"Add emails to your pile"</h2>
    <uploads.DropZone class="drop" on.files={add_files(value)}>
      <label>
        "Paste them here"
        <textarea autofocus spellcheck="false" placeholder={example} value={edit @draft}></textarea>
      </label>
      <p class="muted">
        "Begin each with its From line, and put a line of ===== between one email and the next."
      </p>
      <div class="row">
        <uploads.FileButton
          accept=".eml,.mbox,.txt"
          disabled={own_pile.is_loading}
          on.files={add_files(value)}
        >
          <Icon name={icons.folder_open}/>"Choose files"
        </uploads.FileButton>
        <span class="muted">
          if add_files.running { "Reading…" } else { "or drop .eml, .mbox or .txt files here." }
        </span>
      </div>
    </uploads.DropZone>
    for i, problem in @problems key i { <p class="danger" role="alert">{problem}</p> }
    <div class="preview" role="status"><Findings preview={@preview}/></div>
    <div class="row">
      <button class="end" on.click={@is_open = false}>"Close"</button>
      <button
        class="primary"
        disabled={@preview is not :found(_) or own_pile.is_loading}
        on.click={add_draft()}
      >
        "Add to my pile"
      </button>
    </div>
  </dialog.Dialog>
}

// Shows how the paste was divided, so that a forgotten ===== is noticed before it misleads.
view Findings(preview: Preview) {
  match preview {
    :blank => {}
    :refused(refusal) => <p class="danger">{refusal.reason}</p>
    :found(documents) => {
      <b>"Found {documents.size.with_noun("email", "emails")}"</b>
      <ul>
        for i, document in documents key i {
          email = document.read("")
          quoted = (email.passages.size - 1).with_noun("earlier message", "earlier messages")
          <li>"{email.header().sender.short()}, {email.header().when()}, quoting {quoted}"</li>
        }
      </ul>
    }
  }
}

fn preview_of(text: Str) -> Preview {
  if text.is_blank() { return :blank }
  :found(read_documents(text) catch refusal { return :refused(refusal) })
}

fn add_draft() {
  :found(documents) = preview_of(@draft) else return
  @draft = ""
  finish(documents)
}

action add_files(files: List<File>) {
  queue if running

  var documents = List<Document>()
  for file in files {
    name = Files.name(file)
    bytes = await Files.read_bytes(file) else {
      @problems.push("{name} wasn't added. The browser couldn't read it.")
      continue
    }

    documents += read_documents(bytes, name) catch refusal {
      @problems.push("{name} wasn't added. {refusal.reason}")
      continue
    }
  }

  finish(documents)
  @is_open = not @problems.is_empty() or not @draft.is_blank()
}

fn finish(documents: [Document]) {
  @is_open = false
  if documents.is_empty() { return }
  added = own_pile.add(documents)
  repeats = documents.size - added
  already = if repeats == 0 {
    ""
  } else {
    " {repeats.with_noun("was", "were")} in the pile already."
  }

  toasts.show("Added {added.with_noun("email", "emails")}.{already}")
  if desk.pile != :own { desk.open(:own) }
}
