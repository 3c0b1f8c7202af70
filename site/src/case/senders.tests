// An email that someone sent on another's behalf is the other's message.
import ./opened { as_sent, bo_answers, cells, cy_answers, hold, opened }
import ./piles { ann_lee, cy_fox, findings_in, items }

pub const pat_cole = "Pat Cole <pcole@acme.example>"

fn through_pat(text: Str = "Hold the bolts.") -> Text {
  pat = each(pat_cole, "Pat Cole [mailto:pcole@acme.example]")
  bo_answers(hold(sender: "{pat} On Behalf Of Ann Lee", text: text))
}

test "a quotation from Pat on behalf of Ann is of Ann's email" {
  case = opened([hold(), through_pat()])
  expect findings_in(case) == "2 messages: 0 missing, 0 altered. Read B"
  expect items(case).is_empty()
}

test "so its changed words are marked" {
  case = opened([hold(), through_pat(text: "Ship the bolts."), cy_answers()])
  expect findings_in(case) == "3 messages: 0 missing, 1 altered. Read A B C"
}

test "and it's requested as Ann's" {
  case = opened([through_pat(), cy_answers()])
  expect cells(case, ["From", "Source"])[0]
    == "{pat_cole} on behalf of Ann Lee|Reconstructed from A; B"
  expect items(case) == [
    "The email from Ann Lee to Bo Kim, Mar 3, 2025 at 9:07 AM, “Bolts”. Reconstructed from A, B.",
  ]
}

test "an email's own header keeps both people" {
  both = "{pat_cole} on behalf of {ann_lee}"
  case = opened([hold(sender: both), cy_answers()])
  expect findings_in(case) == "2 messages: 0 missing, 0 altered. Read B"
  expect cells(case, ["From"])[0] == both
}

test "a From line with two authors loses neither" {
  email =
    each(hold(sender: "{ann_lee}, {cy_fox}"), as_sent(hold(sender: "{ann_lee}\nFrom: {cy_fox}")))
  expect cells(opened([email]), ["From"]) == ["{ann_lee}; {cy_fox}"]
}
