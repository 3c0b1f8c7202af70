// The central message, with what's known about it and the links that lead away from it.
import icons { Icon }

import ../case/attachments { files_of, shares_of }
import ../case/audience { audience_of }
import ../case/messages { Message }
import ../case/sources { Place }
import ../mail/people { short_names }
import ./desk
import ./labels { Provenance, SourceLinks }
import ./message_parts { Body, Envelope, Redline }

pub view Reader(message: Size) {
  found = desk.case.messages[message]

  // The outer element takes the focus when a link that was followed goes away.
  <section class="holder" aria-label="The central message" tabindex="-1">
    <article key={message} class="reader">
      <Envelope message={message} header={found.header} setting={:central}/>
      if not found.header.subject.is_empty() { <h2>{found.header.subject}</h2> }
      <Body
        message={message}
        passage={desk.case.basis_of(message)}
        files={files_of(desk.case, message)}
        setting={:central}
      >
        <Changes message={found}/>
      </Body>
      <AudienceNotes message={message}/>
      <Links message={message}/>
      if not found.is_reconstructed() { <Appearances message={found}/> }
    </article>
  </section>
}

view Changes(message: Message) {
  for variant in message.variants key variant.wording {
    <Redline before={desk.case.basis_of(message.number).wording} after={variant.wording}>
      <b>"Quoted with different words in "</b>
      <SourceLinks places={variant.places}/>
      if message.is_reconstructed() { " Only the original can show which is right." }
    </Redline>
  }
}

view AudienceNotes(message: Size) {
  audience = audience_of(desk.case, message)

  if not audience.joined.is_empty() {
    <p class="note success">
      <Icon name={icons.user_plus}/>
      if audience.is_certain {
        "Joined here: {short_names(audience.joined)}"
      } else {
        "First seen here: {short_names(audience.joined)}. The message before names no recipients."
      }
    </p>
  }
  if not audience.left_off.is_empty() {
    <p class="note">
      <Icon name={icons.user_minus}/>"Left off here: {short_names(audience.left_off)}"
    </p>
  }
}

view Links(message: Size) {
  live links = links_from(message)

  if @links.is_empty() { return }
  <div class="links">
    <h3 class="eyebrow">"Follow it"</h3>
    for i, (relation, other) in @links key i {
      header = desk.case.messages[other].header
      <button class="plain" on.click={desk.center_on(other)}>
        <span>
          <small>{relation}</small>
          <b>"{header.sender.short()}, {header.sent?.short_day() else "undated"}"</b>
        </span>
        <Provenance message={other}/>
        <Icon name={icons.chevron_right}/>
      </button>
    }
  </div>
}

fn links_from(message: Size) -> List<(Text, Size)> {
  threads = desk.case.threads
  doubt = if desk.case.messages[message].is_reconstructed() {
    "May be an altered quotation of"
  } else {
    "May have been altered, and quoted as"
  }

  var links = desk.case.lookalikes_of(message).map(other => ("{doubt}", other))
  if threads.link(message) is some(link) {
    verb = if link.kind == :forward { "Forwards" } else { "Replies to" }
    links.push(
      (
        if misquotes(message, link.parent) { "{verb}, with its words changed" } else { "{verb}" },
        link.parent,
      )
    )
  }

  for child in threads.children(message) {
    links.push(
      (if threads.link(child)?.kind == :forward { "Forwarded by" } else { "Answered by" }, child)
    )
  }

  links + shares_of(desk.case, message).map(it => ("{it.file_match.label}: {it.name}", it.message))
}

fn misquotes(message: Size, quoted: Size) -> Bool {
  places = desk.case.messages[quoted].variants.flat_map(variant => variant.places)
  places.any(place => quoter_at(place) == message)
}

fn quoter_at(place: Place) -> Size? {
  passages = desk.case.emails[place.email].passages
  passages[try passages[place.position].quoted_by].message
}

view Appearances(message: Message) {
  quotations = message.sources.quotations()

  <div class="appearances">
    <h3 class="eyebrow">"Where it appears"</h3>
    <p>"Handed over as " <SourceLinks places={message.sources.originals()}/></p>
    if not quotations.is_empty() { <p>"Quoted in " <SourceLinks places={quotations}/></p> }
  </div>
}
