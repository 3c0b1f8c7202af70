import ../helpers/emails { note }
import ../helpers/piles { case_of }

fn wanted(texts: List<Text>) -> List<Text> { loose_ends(case_of(texts)).map(it => it.wanted) }

const approval = note("Ann", "9:00", "Approved.")
const thanks = note("Bo", "11:10", "Thanks.", fields: "Subject: Re: Bolts")

expect wanted([approval, thanks + approval]).is_empty()
expect wanted([thanks]) == ["The message that A replies to but does not quote."]

test "a reconstructed message is labeled even in a loose end" {
  expect wanted([note("Cy", "12:15", "Good.") + thanks])
    == ["The message that Bo's message (reconstructed from A) replies to but does not quote."]
}

test "a file that a quotation lists is asked for if the original lacks it" {
  with_file = note("Ann", "9:00", "Approved.", fields: "Attachments: order.pdf")
  expect wanted([with_file, thanks + with_file]).is_empty()
  expect wanted([approval, thanks + with_file])
    == ["The file order.pdf, which a quotation lists as attached to A."]
}

test "a short message that's quoted an hour off may be another one" {
  expect wanted([approval, thanks + note("Ann", "10:00", "Approved.")]) == [
    "Any separate message that Ann sent on Mar 3, 2025 at 10:00 AM. "
      + "B quotes one with that time, which resembles A.",
  ]
}

test "an email that quotes a missing message twice is cited once" {
  quoted = "On March 3, 2025 9:00, Ann wrote:\n> Approved.\nWhy?\n"
  expect draft_letter(case_of([thanks + quoted + quoted])).ends_with("Reconstructed from A.\n")
}
