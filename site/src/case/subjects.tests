// How a subject is spaced makes no difference.
import ./opened { as_sent, bo_answers, cells, cy_answers, hold, opened }
import ./piles { findings_in, items }

test "an altered email is read, though its quotation spaces the subject differently" {
  quotation = hold(subject: "Bolts. Urgent", text: "Ship them.")
  case = opened([hold(subject: "Bolts.  Urgent"), bo_answers(quotation), cy_answers()])
  expect findings_in(case) == "3 messages: 0 missing, 1 altered. Read A B C"
  expect items(case).is_empty()
  expect cells(case, ["Subject"])[0] == "Bolts.  Urgent"
}

test "a folded subject brings no request" {
  folded = hold(subject: "Bolts for the\n\tbridge")
  quotation = hold(subject: "Bolts for the bridge")
  case = opened([each(as_sent(folded), folded), bo_answers(quotation)], name: "a.eml")
  expect findings_in(case) == "2 messages: 0 missing, 0 altered. Read B"
  expect items(case).is_empty()
}

test "copies that differ only in the spacing of their subjects are one message" {
  case = opened([hold(subject: "Bolts.  Urgent"), hold(subject: "Bolts. Urgent")])
  expect cells(case, ["Source"]) == ["A; B"]
}
