// A conversation drawn as a tree of cards.
import icons { Icon }

import ../case/attachments { files_of, shares_of }
import ../case/audience { audience_of }
import ../case/threads { Conversation, Kind }
import ../mail/asides { from_first_words }
import ../mail/people { Person }
import ./desk
import ./labels { Dimmed, Highlight, Provenance }
import ./layout { arrange, card_height, card_width, connector }

pub view ThreadMap(conversation: Conversation, central: Size) {
  live spots = arrange(conversation, desk.case.threads)
  live width = (@spots.map((_, spot) => spot.left()).max() else 0) + card_width
  live height = (@spots.map((_, spot) => spot.top()).max() else 0) + card_height
  live trail = [central] + desk.case.threads.ancestors(central)
  live sharers = shares_of(desk.case, central).map(share => share.message)

  task keep_central_in_view {
    restart on central

    Window.scroll_into_view("card-{central}")
  }

  <div class="map" style.width="{@width}px" style.height="{@height}px">
    <svg width={@width} height={@height} aria-hidden="true">
      for message, spot in @spots {
        link = desk.case.threads.link(message) else continue
        <path
          class={link.kind.name}
          class.on-trail={@trail.has(message)}
          d={connector(@spots[link.parent], spot)}
        />
      }
    </svg>
    for message, spot in @spots {
      <div
        class="spot"
        style.left="{spot.left()}px"
        style.top="{spot.top()}px"
        style.width="{card_width}px"
        style.height="{card_height}px"
      >
        if desk.case.threads.link(message) is some(link) {
          <Arrival message={message} kind={link.kind}/>
        }
        <Card
          message={message}
          is_central={message == central}
          shares_file={@sharers.has(message)}
        />
      </div>
    }
  </div>
}

// What's written beside the line that leads to a message.
view Arrival(message: Size, kind: Kind) {
  live audience = audience_of(desk.case, message)

  <div class="arrival">
    <span class="muted">{kind.name}</span>
    <div>
      if not @audience.joined.is_empty() {
        <div class="joined one-line">
          "+ {brief(@audience.joined)}{if @audience.is_certain { "" } else { "?" }}"
        </div>
      }
      if not @audience.left_off.is_empty() {
        <div class="left-off one-line">"− {brief(@audience.left_off)}"</div>
      }
    </div>
  </div>
}

fn brief(people: [Person]) -> Text {
  if people is [person] { person.short() } else { "{people.size} people" }
}

view Card(message: Size, is_central: Bool, shares_file: Bool) {
  found = desk.case.messages[message]
  (opening, asides) = from_first_words(found.text, desk.case.basis_of(message).asides)

  <button
    id="card-{message}"
    class="plain message-card"
    class.reconstructed={found.is_reconstructed()}
    aria-current={if is_central { "true" }}
    on.click={desk.center_on(message)}
  >
    <span class="line">
      <b class="one-line">{found.header.sender.short()}</b>
      <span class="day">{found.header.sent?.short_day() else ""}</span>
    </span>
    <span class="opening">
      <Dimmed text={opening.first_chars(90)} asides={asides}/>
    </span>
    <span class="line">
      <Provenance message={message}/>
      if found.is_altered() { <Highlight text="Altered"/> }
      if not files_of(desk.case, message).is_empty() {
        <span class="clip" class.shared={shares_file} role="img" aria-label="Has an attachment">
          <Icon name={icons.paperclip}/>
        </span>
      }
    </span>
  </button>
}
