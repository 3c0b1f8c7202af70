// The screen of missing originals, and the letter that asks for them.
import browser
import icons { Icon }
import widgets/toasts

import ../case/attachments { files_of }
import ../case/request { LooseEnd, draft_letter, loose_ends }
import ./desk
import ./labels { Highlight }
import ./message_parts { Body, Envelope }

pub view Missing() {
  live originals = desk.case.missing()
  live others = loose_ends(desk.case)

  <div class="missing">
    <section class="wanted">
      <hgroup>
        <h2>"{@originals.size.with_noun("original", "originals")} to request"</h2>
        <p>
          if not @originals.is_empty() {
            "These messages survive only as quotations in other emails."
          } else if @others.any(end => not end.quotations.is_empty()) {
            "Every quotation resembles an email that was handed over, but it may be of another."
          } else {
            "Every message that's quoted was also handed over."
          }
        </p>
      </hgroup>
      for message in @originals { <Original message={message}/> }
      if not @others.is_empty() { <LooseEnds ends={@others}/> }
    </section>
    if @originals.size + @others.size > 0 { <Request/> }
  </div>
}

view Original(message: Size) {
  found = desk.case.messages[message]

  <article class="original">
    <Envelope message={message} header={found.header} setting={:wanted}/>
    <Body
      message={message}
      passage={desk.case.basis_of(message)}
      files={files_of(desk.case, message)}
      setting={:wanted}
    >
      if found.is_altered() { <Highlight text="The quotations disagree"/> }
      <button class="link end" on.click={desk.center_on(message)}>"Show on the map"</button>
    </Body>
  </article>
}

view LooseEnds(ends: [LooseEnd]) {
  <h2>"Also worth asking for"</h2>
  for i, end in ends key i {
    <div class="loose-end row">
      <span>{end.wanted}</span>
      <button class="link end" on.click={desk.center_on(end.message)}>"Show on the map"</button>
    </div>
  }
}

view Request() {
  live text = draft_letter(desk.case)

  <section class="request">
    <div class="row">
      <h2>"A draft of the request"</h2>
      <button class="end" on.click={Files.download(File([@text], "request.txt"))}>
        <Icon name={icons.download}/>"Download"
      </button>
      <button class="primary" on.click={copy_request(@text)}>
        <Icon name={icons.clipboard}/>"Copy"
      </button>
    </div>
    <p class="draft">{@text}</p>
  </section>
}

action copy_request(text: Text) {
  skip if running

  if await Clipboard.write(text) {
    toasts.show("The request was copied.", kind: :success)
  } else {
    toasts.show("This browser wouldn't copy it. Try Download.", kind: :error)
  }
}
