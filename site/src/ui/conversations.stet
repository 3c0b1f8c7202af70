// The screen for following a conversation: a list of them, a map of one, and its central message.
import browser
import icons { Icon }
import text_search
import extra/panes { Pane, Panes }

import ../case/chronology { chronology }
import ../case/messages { Message }
import ../case/threads { Conversation }
import ../mail/header { Header }
import ../mail/people { full_names }
import ../mail/wording { wording_of }
import ../sample/northgate
import ./desk
import ./reader { Reader }
import ./switches
import ./thread_map { ThreadMap }

const columns = [
  Pane { label: "Conversations", size: 230, least: 170 },
  Pane { label: "Map", least: 260 },
  Pane { label: "Message", size: 420, least: 300 },
]

const wide_screen = "(min-width: 900px)"

var is_wide = Window.matches_media(wide_screen)

task follow_width {
  loop {
    await Window.wait_for(["resize"])
    @is_wide = Window.matches_media(wide_screen)
  }
}

pub view Conversations(central: Size) {
  if @is_wide {
    <Panes panes={columns}>
      view pane(index) { <Column index={index} central={central}/> }
    </Panes>
  } else {
    for index in 0..columns.size { <Column index={index} central={central}/> }
  }
}

view Column(index: Int, central: Size) {
  match index {
    0 => <Sidebar central={central}/>
    1 => <Board central={central}/>
    else => <Reader message={central}/>
  }
}

// The button stands apart from the search, since the chronology is always of the whole pile.
view Sidebar(central: Size) {
  <div class="sidebar">
    <Index central={central}/>
    <footer>
      <button class="small" on.click={download()}>
        <Icon name={icons.download}/>"Download the chronology"
      </button>
    </footer>
  </div>
}

fn download() {
  Files.download(File([chronology(desk.case)], "chronology.csv"))
}

view Index(central: Size) {
  var search = ""
  live found = desk.case.conversations.filter_map(it => some((it, try first_match(it, @search))))

  <nav class="index" aria-label="Conversations in this case">
    <input
      type="search"
      aria-label="Search the messages"
      placeholder="Words or people"
      value={edit @search}
    />
    <ul>
      for (conversation, message) in @found key conversation.root {
        <li>
          <button
            class="plain"
            aria-current={if conversation.members.has(central) { "true" }}
            on.click={desk.center_on(message)}
          >
            <Summary conversation={conversation}/>
          </button>
        </li>
      }
    </ul>
    if @found.is_empty() { <p class="muted">"No message has those words."</p> }
    if desk.pile == :invented { <p class="premise">{northgate.premise}</p> }
  </nav>
}

fn first_match(conversation: Conversation, search: Str) -> Size? {
  wanted = wording_of(search)
  if wanted.is_empty() { return conversation.root }
  conversation.members.first_where(it => text_search.contains(@searchables[it], wanted))
}

live searchables = Map.of(desk.case.messages.values(), it => (it.number, searchable(it)))

fn searchable(message: Message) -> Text {
  var parts = [words_of(message.header, message.text)] + message.variants.map(it => it.wording)

  // With the switches off, any of its sources might have been a message of its own.
  if not switches.on.is_empty() {
    var seen = Set<Text>()
    for place in message.sources.places {
      passage = place.passage(desk.case.emails)
      if seen.add(passage.heading + passage.text) {
        parts.push(words_of(passage.header, passage.text))
      }
    }
  }

  parts.join(" ")
}

fn words_of(header: Header, text: Str) -> Text {
  [header.compared_subject(), full_names(header.people()), wording_of(text)].join(" ")
}

view Summary(conversation: Conversation) {
  missing = conversation.members.count(it => desk.case.messages[it].is_reconstructed())
  altered = conversation.members.count(it => desk.case.messages[it].is_altered())

  <b>{conversation.title}</b>
  <small>
    {conversation.members.size.with_noun("message", "messages")}
    if missing > 0 { ", " <span class="missing">"{missing} missing"</span> }
    if altered > 0 { ", " <span class="altered">"{altered} altered"</span> }
  </small>
}

view Board(central: Size) {
  live conversation = desk.case.conversation_of(central)

  <section class="board" aria-label="Map of the conversation">
    <header>
      <h2>{@conversation.title}</h2>
      <small><b class="success">"+"</b>" joined, "<b>"−"</b>" left off"</small>
    </header>
    <div class="scroller"><ThreadMap conversation={@conversation} central={central}/></div>
  </section>
}
