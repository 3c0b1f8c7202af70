// Large piles. The whole case is worked out again each time that the page opens.
import random

import ../mail/asides { Switch }
import ../case/case { Case }
import ../case/choices { Choices }
import ../case/offers { offers_for, suggestions_in }
import ../case/request { loose_ends }
import ../case/verdicts { reading_list, verdicts_of }
import ../helpers/boilerplate_samples { notice, notice_switch }
import ../helpers/piles { case_of, cells, documents_of }

// Words of which a few are common, and most are rare.
fn prose(seed: Int) -> Text {
  var rng = random.new(u64(seed))
  List.filled_by(120, _ => "w{rng.below(1 + rng.below(3000))}").join(" ")
}

fn sent_at(i: Int) -> Text { "March {1 + i / 40}, 2025 {8 + i % 40 / 5}:{10 + i % 5 * 7}" }

// Every second email answers the one before, and quotes it under this heading.
fn correspondence(emails: Int, heading: Str) -> List<Text> {
  List.filled_by(emails, i => {
    own = "From: Ann Lee\nSent: {sent_at(i)}\nSubject: Bolts\n\n{prose(i)}\n"
    if i % 2 == 0 { return own }
    "{own}{heading.replace("WHEN", sent_at(i - 1))}\n> {prose(i - 1)}"
  })
}

test "a thousand emails whose quotations have no headers don't take minutes" {
  set_time_limit(30s)
  case = case_of(correspondence(1000, "Am WHEN schrieb Ann Lee:"))
  expect (case.messages.size, case.conversations.size) == (1000, 500)
}

test "nor do those with any other header that fits many messages" {
  set_time_limit(30s)
  heading = each(
    "Ann Lee wrote:",
    "On 3.3.2025 um 9.07, Ann Lee wrote:",
    "> From: Ann Lee\n> Subject: Bolts\n>",
  )
  case = case_of(correspondence(1000, heading))
  expect (case.messages.size, case.conversations.size) == (1000, 500)
}

test "nor do those with fifty recipients, whose quotations respell them, drop one and add a tag" {
  set_time_limit(60s)
  own = List.filled_by(50, i => "Given{i} Surname{i} <p{i}@a.example>").join("; ")
  respelled = List.filled_by(49, i => "Surname{49 - i}, Given{49 - i}").join("; ")
  heading = "From: Ann Lee\nSent: WHEN\nTo: {respelled}\nSubject: [SPAM] Bolts\n"
  texts = correspondence(1000, heading)
    .map(it => it.replace_first("Subject:", "To: {own}\nSubject:").replace("\n> ", "\n"))
  case = case_of(texts)
  expect (case.messages.size, reading_list(case).size, loose_ends(case).size) == (1000, 1000, 500)
  expect verdicts_of(case)[0].why(case).contains("leaves out Given0 Surname0")
}

test "nor do those that quote a withheld follow-up before anything shows that it's missing" {
  set_time_limit(30s)
  texts = List.filled_by(330, i => {
    [held, withheld] = [9, 10].map(hour => {
      "From: Ann Lee\nSent: March 3, {2025 + i} {hour}:07\n\nLot {i} at {hour}.{notice}\n\n"
    }) else panic("there are two")

    reply = "From: Bo Kim\nSent: March 3, {2025 + i} CLOCK\n\nNoted.\n\n{withheld}"
    [held, reply.replace("CLOCK", "11:20"), reply.replace("CLOCK", "11:40") + held].list()
  })

  case = case_of(texts.flatten())
  expect (case.messages.size, case.missing().size, case.altered().size) == (1320, 330, 0)
}

test "nor does a long thread in which every second email is withheld, and all are alike" {
  set_time_limit(30s)
  mails = List.filled_by(60, i => "From: Ann Lee\nSent: {sent_at(i)}\n\nLot {i}.{notice}\n\n")
  case = case_of(List.filled_by(30, i => mails[..=2 * i + 1].reversed().join("")))
  expect (case.messages.size, case.missing().size, case.altered().size) == (60, 30, 0)
}

test "nor do those that have nothing but boilerplate, with hundreds of phrases on" {
  set_time_limit(60s)
  texts = List.filled_by(1000, i => {
    mails = List.filled_by(1 + i % 2, back => {
      "From: Ann Lee\nSent: {sent_at(i - back)}\n\nACME{100_000 + 2 * i + back}\n\n"
        + "This is the footer of office number {(i - back) / 4}.{notice}\n\n"
    })

    mails.join("")
  })

  documents = documents_of(texts)
  suggestions = suggestions_in(documents)
  choices = Choices { on: suggestions + [Switch.stamps("ACME")] }
  case = Case.of(documents, on: choices.on)
  expect (case.messages.size, case.altered().size, reading_list(case).size) == (1000, 0, 500)
  offers = offers_for(case.emails, suggestions, choices).suggested
  expect (offers.size, offers[0].switch, offers[0].emails) == (251, notice_switch, 1000)
}

test "nor does one email that repeats a line of a phrase thousands of times" {
  set_time_limit(30s)
  lines = "a@b.c<a@b.c> “x”\n".repeat(20_000)
  documents = documents_of(["From: Ann Lee\nSubject: Log\n\n{lines}"])
  expect suggestions_in(documents).is_empty()
  case = Case.of(documents, on: [:links, :curly_quotes, :phrase(`a@b.c "x" a@b.c "x"`)])
  expect case.emails[0].passages[0].wording == ""
}

test "nor does the chronology of a thousand emails" {
  set_time_limit(30s)
  case = case_of(correspondence(1000, "On WHEN, Ann Lee wrote:"))
  expect cells(case, ["Text"]) == List.filled_by(1000, i => prose(i))
}
