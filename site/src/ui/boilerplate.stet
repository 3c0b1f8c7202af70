// The screen for choosing what to set aside.
import ../case/offers { Offer, offers_for, suggestions_in }
import ./desk
import ./switches

// These don't depend on the switches, so they're worked out once for the pile.
live suggestions = suggestions_in(desk.documents)

pub view BoilerplateScreen() {
  live offers = offers_for(desk.case.emails, @suggestions, switches.choices)

  <div class="boilerplate">
    <hgroup>
      <h2>"Set aside the boilerplate"</h2>
      <p>
        "Passages are compared without the text that you switch on here. It still shows, dimmed, and "
        "each phrase stays in at least one email on the reading list."
      </p>
    </hgroup>
    <section class="clutter">
      <h3 class="eyebrow">"Links, marks and stamps"</h3>
      <Rows offers={@offers.clutter}>
        "No email has a repeated link, a picture mark, a curly quote or a page stamp."
      </Rows>
    </section>
    <section class="typed">
      <h3 class="eyebrow">"Your phrases"</h3>
      <PhraseForm/>
      <Rows offers={@offers.typed} can_remove={true}>"You haven't added any."</Rows>
    </section>
    <section class="suggested">
      <h3 class="eyebrow">"Suggested phrases"</h3>
      <Rows offers={@offers.suggested}>
        "There are none. A paragraph of eight or more words is suggested if three messages have it."
      </Rows>
    </section>
  </div>
}

// `children` is shown if there are no rows.
view Rows(offers: [Offer], can_remove: Bool = false, children: view()) {
  if offers.is_empty() {
    <p class="muted">children()</p>
    return
  }
  <ul class="bare">
    for offer in offers key offer.switch.order() { <Row offer={offer} can_remove={can_remove}/> }
  </ul>
}

view Row(offer: Offer, can_remove: Bool) {
  <li class="offer">
    <div class="what">
      <label class.phrase={offer.switch is :phrase(_)}>
        <input
          type="checkbox"
          role="switch"
          checked={switches.on.has(offer.switch)}
          on.change={switches.turn(offer.switch, checked)}
        />
        <span>{offer.switch.title()}</span>
      </label>
      if not offer.example.is_empty() { <samp class="bates muted">{offer.example}</samp> }
    </div>
    <span class="count muted">{offer.emails.with_noun("email", "emails")}</span>
    if can_remove and offer.switch is :phrase(text) {
      <button
        class="small"
        aria-label="Remove {offer.switch.title()}"
        on.click={switches.remove_phrase(text)}
      >
        "Remove"
      </button>
    }
  </li>
}

view PhraseForm() {
  var draft = ""
  var is_refused = false

  fn add() {
    @is_refused = not switches.add_phrase(@draft)
    @draft = ""
  }

  <form on.submit={add()}>
    <label>
      "A phrase to set aside"
      <textarea value={edit @draft}></textarea>
    </label>
    if @is_refused and @draft.is_blank() {
      <p class="danger" role="alert">"A phrase can't be blank. Type or paste its words."</p>
    }
    <div class="row">
      <small class="muted">"It's set aside only where it fills whole lines, word for word."</small>
      <button class="end">"Add phrase"</button>
    </div>
  </form>
}
