// The first screen, which shows the idea in one picture.
import icons { Icon }

import ./adding
import ./desk
import ./labels { ReconstructedLabel }

pub view Welcome() {
  <main class="welcome">
    <div class="pitch">
      <p class="eyebrow">"Email review for paralegals"</p>
      <h1>"They left one out. " <em>"Someone quoted it."</em></h1>
      <p class="lead">
        "Most emails in a lawsuit quote each other. This page rebuilds the conversations, reveals the "
        "messages that were never handed over, and picks the ones that you need to read."
      </p>
      <div class="row">
        <button class="primary" on.click={desk.open(:invented)}>"Open the invented case"</button>
        <button on.click={adding.open()}>"Paste your own emails"</button>
      </div>
      <p class="muted"><Icon name={icons.lock}/>" Your emails never leave this browser."</p>
    </div>
    <Example/>
  </main>
}

view Example() {
  <figure aria-label="An example from the invented case">
    <div class="sheet">
      <header><b>"Dana Whitlock"</b><span class="bates muted">"NCS-104"</span></header>
      <p>"I will do as you say, but I want it on record that I disagree."</p>
      <blockquote>"From: Grant Ellery"<br/>"Not this quarter. Run it until it breaks…"</blockquote>
    </div>
    <div class="trace">"Quoted here, but never handed over"</div>
    <div class="sheet reconstructed">
      <header><b>"Grant Ellery"</b><ReconstructedLabel/></header>
      <p>"Not this quarter. Run it until it breaks. That is what we pay insurance for."</p>
      <small>"Survives in NCS-104 and NCS-105"</small>
    </div>
  </figure>
}
