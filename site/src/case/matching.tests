import ../helpers/emails { note }
import ../helpers/piles { matched_emails }

fn numbers(texts: List<Text>) -> List<List<Size>> {
  matched_emails(texts).map(email => email.passages.map(it => it.message))
}

const warning = "The bolts will not hold the load."

fn is_taken_for_the_warning(quote: Str) -> Bool {
  numbers([note("Ann", "9:07", warning), note("Bo", "23:00", "Oh.") + quote])[1][1] == 0
}

expect is_taken_for_the_warning(note("Ann", "9:07", warning))
expect is_taken_for_the_warning(note("Ann", "9:07", "Everything is fine."))
expect is_taken_for_the_warning(note("Ann", "9:07", warning, fields: "Subject: Lunch"))
expect is_taken_for_the_warning(note("Ann", each("9:08", "12:07", "3:36"), "The bolts will hold."))
expect is_taken_for_the_warning("> will not hold")
expect not is_taken_for_the_warning(note("Cy", "9:07", warning))
expect not is_taken_for_the_warning(note("Ann", "9:20", warning))
expect not is_taken_for_the_warning(note("Ann", "12:07", "Everything is fine."))
expect not is_taken_for_the_warning(note("Ann", "9:07", "Soup?", fields: "Subject: Lunch"))
expect not is_taken_for_the_warning("> Soup?")

test "a short message an hour later isn't a misquotation, though it shares small words" {
  expect not is_taken_for_the_warning(note("Ann", "10:07", each("I will not.", "Hold.")))
}

test "where both zones are given, the instant has to agree" {
  original = note("Ann", "9:07 -0800", warning)
  reply = note("Bo", "23:00", "Oh.")
  expect numbers([original, reply + note("Ann", "12:07 -0500", warning)])[1] == [1, 0]
  expect numbers([original, reply + note("Ann", "12:07 -0800", warning)])[1] == [1, 2]
}

test "two copies are one message, but the same words to someone else are another" {
  to_bo = note("Ann", "9:07", warning, fields: "To: Bo")
  expect numbers([to_bo, to_bo, note("Ann", "9:07", warning, fields: "To: Cy")]) == [[0], [0], [1]]
}

test "a quotation finds the nearer of two like messages, wherever it is in the pile" {
  (nine, ten) = (note("Ann", "9:00", "Approved."), note("Ann", "10:00", "Approved."))
  expect numbers([note("Bo", "11:10", "Thanks.") + ten, nine, ten]) == [[0, 2], [1], [2]]
}

test "a message isn't taken for the one that quotes it" {
  expect numbers([note("Ann", "10:00", "Any news?") + note("Ann", "9:00", "Any news?")]) == [[0, 1]]
}

test "two quotations of a missing message are one message" {
  lost = note("Ann", "9:07", warning)
  expect numbers([note("Bo", "9:30", "Oh.") + lost, note("Cy", "9:45", "Ah.") + lost])
    == [[0, 2], [1, 2]]
}

test "a bare name doesn't make two namesakes one, as copies or as quotations" {
  [bare, work, home] = ["Ann", "Ann <a@work.example>", "Ann <a@home.example>"].map(
    it => note(it, "9:07", warning)
  ) else panic("there are three")
  expect numbers([bare, work, home]) == [[0], [0], [1]]
  replies: List<Text> = [
    note("Bo", "9:30", "Oh.") + bare,
    note("Cy", "9:45", "Ah.") + work,
    note("Di", "9:50", "Eh?") + home,
  ]
  expect numbers(replies) == [[0, 3], [1, 3], [2, 4]]
}

test "the same words to two namesakes are two messages, though a third copy has the bare name" {
  copies = ["Bo", "Bo <b@work.example>", "Bo <b@home.example>"].map(
    it => note("Ann", "9:07", warning, fields: "To: {it}")
  )
  expect numbers(copies) == [[0], [0], [1]]
}

test "a quotation finds its sender in whichever copy names her" {
  copies = ["Ann", "Ann <a@work.example>"].map(it => note(it, "9:07", warning))
  expect numbers(copies + [note("Bo", "9:30", "Oh.") + note("a@work.example", "9:07", warning)])
    == [[0], [0], [1, 0]]
}

table Errand | to: Str  | subject: Str {
  first      | "Bo"     | "Invoice 1"
  second     | "Bo"     | "Invoice 2"
  to_another | "Cy"     | "Invoice 1"
  to_both    | "Bo; Cy" | "Invoice 1"
}

fn Errand.written(self, is_approved: Bool) -> Text {
  text = if is_approved { "Approved." } else { "Not approved." }
  note("Ann", "9:07", text, fields: "To: {@to}\nSubject: {@subject}")
}

test "of one minute's emails, a quotation is of the one with its header, whatever their words" (
  approvals: [Bool; 4],
  quoted: Errand,
  is_quoted_as_approved: Bool,
) {
  originals = Errand.all.map(it => it.written(approvals[Int(it)]))
  reply = note("Di", "9:40", "Oh.") + quoted.written(is_quoted_as_approved)
  expect numbers(originals + [reply])[4][1] == Int(quoted)
}

test "if a quotation's header and words fit two emails, the reply's subject decides" {
  originals: List<Text> = [Errand.first.written(true), Errand.second.written(true)]
  quoted = each(Errand.first, Errand.second)
  reply = note("Bo", "9:40", "Oh.", fields: "Subject: RE: {quoted.subject}")
    + "On March 3, 2025 9:07, Ann wrote:\n> Approved."
  expect numbers(originals + [reply])[2][1] == Int(quoted)
}

test "once a fuller quotation has taken over from an excerpt, its words are the ones compared" {
  expect numbers([
    note("Bo", "9:30", "Oh.\n> will not hold"),
    note("Cy", "9:45", "Ah.") + note("Ann", "9:07", warning),
    note("Di", "9:50", "Eh?") + note("Ann", "12:07", "The bolts will hold the load."),
  ]) == [[0, 3], [1, 3], [2, 3]]
}
