import icons { Icon }
import site
import widgets/dialog
import widgets/tabs
import widgets/toasts

import ./ui/adding
import ./ui/all_emails { AllEmails }
import ./ui/boilerplate { BoilerplateScreen }
import ./ui/conversations { Conversations }
import ./ui/desk { Pile, Screen }
import ./ui/email_sheet { EmailDialog }
import ./ui/missing { Missing }
import ./ui/own_pile
import ./ui/reading_list { ReadingList }
import ./ui/switches
import ./ui/welcome { Welcome }

const config = site.Config { base: "./" }

view Page() {
  <div class="frame">
    <TopBar/>
    if desk.pile == :own and own_pile.is_incomplete {
      <p class="alert danger" role="alert">
        "Some saved emails couldn't be read, so these lists may be incomplete."
      </p>
    }
    match desk.pile {
      none => <Welcome/>
      some(_) if desk.case.emails.is_empty() => <EmptyPile/>
      some(pile) => <Workspace key={pile} pile={pile}/>
    }
    if adding.is_open { <adding.AddDialog/> }
    <dialog.ConfirmDialog/>
    <toasts.ToastList/>
  </div>
}

view TopBar() {
  <header class="top">
    <a class="name" href="?"><Icon name={icons.mail_search}/>"The Missing Message"</a>
    <div class="segmented" role="group" aria-label="Which emails to show">
      for pile in Pile.all {
        <button aria-pressed={desk.pile == pile} on.click={desk.open(pile)}>{pile.label}</button>
      }
    </div>
    <button on.click={adding.open()}><Icon name={icons.plus}/>"Add emails"</button>
  </header>
}

view EmptyPile() {
  if own_pile.is_loading { return }
  <main class="empty nothing-yet">
    <Icon name={icons.inbox}/>
    <h1>"Your pile is empty"</h1>
    <p>"Paste the emails that you were given, or open their files. They stay in this browser."</p>
    <button class="primary" on.click={adding.open()}>"Paste your own emails"</button>
  </main>
}

view Workspace(pile: Pile) {
  central = desk.central else return

  <main class="workspace">
    <header>
      <hgroup>
        <h1>{pile.title}</h1>
        <p class="findings">{findings()}</p>
      </hgroup>
      <tabs.Tabs
        id="screens"
        aria-label="Views of the case"
        items={Screen.all}
        selected={desk.screen}
        on.select={desk.show(value)}
      >
        view label(screen) {
          "{screen.title} " <span class="badge">"{count_for(screen)}"</span>
        }
      </tabs.Tabs>
    </header>
    <tabs.Panel id="screens" class="screen">
      match desk.screen {
        :conversations => <Conversations central={central}/>
        :reading => <ReadingList/>
        :missing => <Missing/>
        :emails => <AllEmails can_remove={pile == :own}/>
        :boilerplate => <BoilerplateScreen/>
      }
    </tabs.Panel>
  </main>
  if desk.inspected_place is some(place) { <EmailDialog key={place} place={place}/> }
}

fn findings() -> Text {
  emails = desk.case.emails.size.with_noun("email holds", "emails hold")
  messages = desk.case.messages.size.with_noun("message", "messages")
  "{emails} {messages}: {desk.case.missing().size} missing, {desk.case.altered().size} altered."
}

fn count_for(screen: Screen) -> Int {
  match screen {
    :conversations => desk.case.conversations.size
    :reading => desk.to_read.size
    :missing => desk.case.missing().size
    :emails => desk.case.emails.size
    :boilerplate => switches.on.size
  }
}
