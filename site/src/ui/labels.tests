// Looks for a missing message's words in all that the page shows, without being told where they
// are. So a screen that's added later is held to the rule too.
import test_tabs { BrowserTab, css }

import ./desk { Screen }
import ../helpers/emails { from_bo, refusal }
import ../helpers/invented { Step, is_quoted, positions, stems_from, write }
import ../helpers/pasting { open_pile }

with test_tabs

const labeled = ":is(article, section):has(> .envelope .stamp)"

fn sources_of(steps: [Step], i: Int) -> List<Text> {
  positions(steps)
    .filter(it => not steps[it].is_withheld and stems_from(steps, it, i))
    .map(it => "{it}")
}

fn check_screen(tab: BrowserTab, steps: [Step]) {
  under_a_label = tab.texts(css("{labeled}, .message-card:has(.stamp)")).join(" ")
  screen = tab.texts(css("body"))[0]
  for i, step in steps {
    words = "#{i} is"
    expect under_a_label.count(words) == if step.is_withheld { screen.count(words) } else { 0 }
  }

  shown = tab.texts(css("{labeled} > .body"))
    .map(text => text[1..].cut(' ').0.to_int() else panic("it's numbered"))
  expect tab.texts(css("{labeled} > * > .sources button"))
    == shown.flat_map(i => sources_of(steps, i))
  expect tab.count(css(".links button")) == tab.count(css(".links .stamp, .links .bates"))
}

// Goes to each screen, centers on each message, and opens each email.
fn check_everywhere(steps: [Step]) {
  tab = open_pile([write(steps)])
  handed_over = positions(steps).filter(i => not steps[i].is_withheld)
  for screen in Screen.all {
    tab.visit("/?case=own&view={screen.name}")
    check_screen(tab, steps)
  }

  tab.visit("/?case=own")
  for card in 1..=tab.count(css(".message-card")) {
    tab.click(css(".spot:nth-of-type({card}) .message-card"))
    check_screen(tab, steps)
  }

  tab.visit("/?case=own&view=emails")
  for i in handed_over {
    tab.click(css("tbody .bates", text: "{i}"))
    check_screen(tab, steps)
    expect tab.count(css("dialog .body"))
      == 1 + positions(steps).count(it => stems_from(steps, i, it))
    tab.click("Close")
  }

  tab.visit("/?case=own&view=missing")
  missing = positions(steps).filter(i => steps[i].is_withheld and is_quoted(steps, i))
  expect tab.count(css(labeled)) == missing.size
  for i in missing {
    expect tab.has_text(css(".draft"), "Reconstructed from {sources_of(steps, i).join(", ")}.")
  }
}

test "wherever a missing message shows, it's labeled and points to its sources" {
  set_time_limit(240s)
  withheld =
    each([true, false, false, false], [false, true, false, false], [true, true, false, false])
  (is_branched, is_altered) = (each(false, true), each(false, true))
  check_everywhere(List.filled_by(4, i => Step {
    answers: u8(if is_branched and i == 3 { 1 } else { max(i - 1, 0) }),
    is_withheld: withheld[i],
    alters: is_altered and i == 2,
    uses_marks: i == 3,
    has_file: i == 1,
  }))
}

test "so is one that lies deep in a long thread, or has many sources" {
  set_time_limit(240s)
  check_everywhere(List.filled_by(16, i => Step {
    answers: u8(max(i - 1, 0)),
    is_withheld: i is 0 | 13,
    alters: i == 14,
    uses_marks: i % 2 == 0,
    has_file: false,
  }))
}

test "nothing says that a message was never handed over if it may be an email in the pile" {
  set_time_limit(120s)
  quotation = refusal(clock: each("9:08 AM", "6:07 AM"), text: "Approved.")
  tab = open_pile([refusal(), from_bo() + quotation])
  var shown = List<Text>()
  for screen in Screen.all {
    tab.visit("/?case=own&view={screen.name}")
    shown.push(tab.screen())
  }

  tab.visit("/?case=own&view=emails")
  tab.click(css("tbody .bates", text: "DOC-002"))
  shown.push(tab.screen())
  expect shown.count(screen => screen.lower_ascii().contains("never handed over")) == 0
}
