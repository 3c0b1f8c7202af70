// The screen for working through the reading list.
import browser
import icons { Icon }

import ../case/reading_sheet { spreadsheet }
import ./desk
import ./email_sheet { EmailSheet }
import ./progress
import ./switches

const double_click_time = 500ms

pub view ReadingList() {
  var chosen_id = ""
  live unread = desk.to_read.filter(email => not progress.is_read(email))
  live current =
    desk.to_read.first_where(it => desk.case.emails[it].id == @chosen_id) else @unread.first()

  fn turn_to(email: Int?) {
    @chosen_id = email.map(it => desk.case.emails[it].id) else ""
    if email is some(next) { Window.scroll_into_view("entry-{next}") }
    Window.scroll_to("open-email")
  }

  // The pause stops a double click from ticking off the next email unseen.
  action finish(email: Int) {
    skip if running

    progress.set_read(email, true)
    later = desk.to_read[(desk.to_read.find(email) else 0)..]
    turn_to(later.first_where(it => not progress.is_read(it)))
    await sleep(double_click_time)
  }

  <div class="reading">
    <section class="queue" aria-label="Emails to read">
      <Tally unread={@unread.size}/>
      <ol class="bare">
        for email in desk.to_read {
          <Entry email={email} is_current={email == @current} on.open={turn_to(email)}/>
        }
      </ol>
    </section>
    <section class="blotter" aria-label="The open email">
      <div id="open-email"></div>
      if @current is some(email) {
        <div class="paper">
          <h2>{desk.case.emails[email].label}</h2>
          <EmailSheet key={email} email={email}/>
          <footer>
            <button class="primary" on.click={finish(email)}>
              <Icon name={icons.check}/>"Mark as read and go on"
            </button>
          </footer>
        </div>
      } else {
        <Finished/>
      }
    </section>
  </div>
}

view Tally(unread: Int) {
  (listed, total) = (desk.to_read.size, desk.case.emails.size)

  <div class="tally">
    <h2>"{listed} of {total.with_noun("email", "emails")} to read"</h2>
    <p class="muted">"Between them, these have every passage and attachment in the pile."</p>
    if not switches.on.is_empty() {
      <p class="switches">
        "Boilerplate is set aside, so passages are compared without it. "
        <button class="link" on.click={desk.show(:boilerplate)}>
          "{switches.on.size.with_noun("switch is", "switches are")} on"
        </button>
      </p>
    }
    <progress aria-label="Emails read" max={listed} value={listed - unread}></progress>
    <div class="row">
      <span class="done">"{listed - unread} read, {unread} to go"</span>
      <button class="small end" on.click={download()}>
        <Icon name={icons.download}/>"Download the list"
      </button>
    </div>
  </div>
}

fn download() {
  rows = spreadsheet(desk.case, has_switches: not switches.on.is_empty())
  Files.download(File([rows], "reading-list.csv"))
}

view Entry(email: Int, is_current: Bool, on.open) {
  found = desk.case.emails[email]

  <li id="entry-{email}" class="entry" class.current={is_current}>
    <input
      type="checkbox"
      aria-label="I have read {found.label}"
      checked={progress.is_read(email)}
      on.change={progress.set_read(email, checked)}
    />
    <button class="plain" aria-current={if is_current { "true" }} on.click={on.open()}>
      <span class="heading">
        <b class="one-line">"{found.header().sender.short()}: {found.header().topic()}"</b>
        <span class="bates muted one-line">{found.label}</span>
      </span>
      if desk.verdicts[email] is :read(reasons) {
        for i, reason in reasons key i { <small>{reason}</small> }
      }
    </button>
  </li>
}

view Finished() {
  <div class="paper finished">
    <Icon name={icons.circle_check}/>
    <h2>"That's the whole list."</h2>
    <p>"You have seen every passage. Open the attachments from the files that you were given."</p>
  </div>
}
