// Who received an email can decide privilege, so nobody may drop out of a list.
import ./opened { as_sent, bo_answers, cells, hold, opened }
import ./piles { bo_kim, cy_fox, findings_in }
import ./verdicts { verdicts_of }

test "an email is read for a recipient whom its quotation leaves out, however it lists them" {
  (email, name) = each(
    (as_sent(hold(to: "Legal: {bo_kim}, {cy_fox};")), "a.eml"),
    (as_sent(hold(to: "{bo_kim}, {cy_fox}, undisclosed-recipients:;")), "a.eml"),
    (hold(to: "Legal: {bo_kim}, {cy_fox};"), "a.eml"),
    (hold(to: "{bo_kim}, {cy_fox};"), ""),
    (hold(to: "{bo_kim}\n  {cy_fox}"), ""),
    (hold(to: "{bo_kim}\n{cy_fox}"), ""),
  )
  case = opened([email, bo_answers()], name: name)
  expect cells(case, ["To"])[0] == "{bo_kim}; {cy_fox}"
  expect findings_in(case) == "2 messages: 0 missing, 0 altered. Read A B"
  expect verdicts_of(case)[0].why(case) == "A quotation in B leaves out {cy_fox}"
}

expect cells(opened([hold(to: "Kim, Bo; Fox, Cy")]), ["To"]) == ["Kim, Bo; Fox, Cy"]

test "a name that has an address in it doesn't hide the true one" {
  case = opened([hold(to: "\"{bo_kim}\" <bo@home.example>")])
  expect cells(case, ["To"]) == ["{bo_kim} <bo@home.example>"]
}

test "a forward's last line of recipients can be wrapped in the middle of a name" {
  forward =
    hold(to: "{bo_kim}, {cy_fox}, Diane\nRay <dray@acme.example>").replace("Subject: Bolts\n", "")
  expect cells(opened([bo_answers(forward)]), ["To", "Text"])[0]
    == "{bo_kim}; {cy_fox}; Diane Ray <dray@acme.example>|Hold the bolts."
}
