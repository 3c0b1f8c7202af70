import icons { Icon }
import site
import widgets/tabs
import widgets/toasts

import ./sample/northgate
import ./ui/conversations { Conversations }
import ./ui/desk { Pile, Screen }
import ./ui/email_sheet { EmailDialog }
import ./ui/missing { Missing }
import ./ui/reading_list { ReadingList }
import ./ui/welcome { Welcome }

const config = site.Config { base: "./" }

view Page() {
  <div class="frame">
    <header class="top">
      <a class="name" href="?"><Icon name={icons.mail_search}/>"The Missing Message"</a>
    </header>
    if desk.pile is some(pile) { <Workspace key={pile} pile={pile}/> } else { <Welcome/> }
    <toasts.ToastList/>
  </div>
}

view Workspace(pile: Pile) {
  central = desk.central else return

  <main class="workspace">
    <header>
      <hgroup>
        <h1>{title_of(pile)}</h1>
        <p class="findings">{findings()}</p>
      </hgroup>
      <tabs.Tabs
        id="screens"
        aria-label="Views of the case"
        items={Screen.all}
        selected={desk.screen}
        on.select={desk.show(value)}
      >
        view label(screen) {
          "{screen.title} " <span class="badge">"{count_for(screen)}"</span>
        }
      </tabs.Tabs>
    </header>
    <tabs.Panel id="screens" class="screen">
      match desk.screen {
        :conversations => <Conversations central={central}/>
        :reading => <ReadingList/>
        :missing => <Missing/>
      }
    </tabs.Panel>
  </main>
  if desk.inspected_place is some(place) { <EmailDialog key={place} place={place}/> }
}

table title_of(pile: Pile) -> Str { :invented => northgate.title }

fn findings() -> Text {
  emails = desk.case.emails.size.with_noun("email holds", "emails hold")
  messages = desk.case.messages.size.with_noun("message", "messages")
  "{emails} {messages}: {desk.case.missing().size} missing, {desk.case.altered().size} altered."
}

fn count_for(screen: Screen) -> Int {
  match screen {
    :conversations => desk.case.conversations.size
    :reading => desk.to_read.size
    :missing => desk.case.missing().size
  }
}
