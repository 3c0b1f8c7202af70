import ./verdicts { verdicts_of }
import ../helpers/emails { bo_kim, from_ann, note }
import ../helpers/piles { case_of, findings_in, items, label_of }

fn approval(subject: Str = "Invoice 101", to: Str = "Bo Kim", clock: Str = "9:07 AM") -> Text {
  from_ann(clock: clock, to: to, subject: subject, text: "Approved.")
}

// Each of these in a reply of its own.
fn replies_quoting(quotations: List<Text>) -> List<Text> {
  List.filled_by(quotations.size, i => note("Reader {i}", "11:45 PM", "Reply {i}.") + quotations[i])
}

const second_invoice =
  "Any separate message from Ann Lee to Bo Kim, Mar 3, 2025 at 9:07 AM, “Invoice 202”."

test "a quotation under another subject stays matched, and is asked for" {
  case = case_of([approval()] + replies_quoting([approval(subject: "Invoice 202")]))
  expect findings_in(case).starts_with("2 messages: 0 missing, 0 altered.")
  expect items(case) == ["{second_invoice} It is quoted that way in B, and resembles A."]
}

test "it's asked for once, however many emails quote it and however they spell it" {
  again = each(
    approval(subject: "Invoice 202"),
    approval(subject: "[EXTERNAL] RE: invoice 202", to: "Kim, Bo"),
    approval(subject: "Invoice 202", to: ""),
  )
  expect items(case_of([approval()] + replies_quoting([approval(subject: "Invoice 202"), again])))
    == ["{second_invoice} It is quoted that way in B, C, and resembles A."]
}

test "even if its quotations were matched to two different emails" {
  held: List<Text> = [approval(), approval(subject: "Invoice 303")]
  replies = ["101", "303"].map(it => {
    note("Bo", "9:40 AM", "Paid {it}.", fields: "Subject: Invoice {it}")
      + approval(subject: "Invoice 202")
  })

  expect items(case_of(held + replies))
    == ["{second_invoice} It is quoted that way in C, D, and resembles A."]
}

test "a tag, an absent field or one recipient in common gives nothing to request" {
  quotation = each(
    approval(subject: "[EXTERNAL] Invoice 101"),
    approval(subject: ""),
    approval(to: ""),
    approval(to: "Di Ray; Kim, Bo"),
    approval(to: "Cy Fox"),
  )
  expect items(case_of([approval(to: "Bo Kim\nBcc: Cy Fox")] + replies_quoting([quotation])))
    .is_empty()
}

expect items(case_of([approval(subject: "", to: "")] + replies_quoting([approval()]))).is_empty()

test "a missing message that's quoted under two subjects is asked for under each" {
  case = case_of(replies_quoting([approval(), approval(subject: "Invoice 202")]))
  expect case.missing().size == 1
  expect items(case) == [
    "The email from Ann Lee to Bo Kim, Mar 3, 2025 at 9:07 AM, “Invoice 101”. "
      + "Reconstructed from A, B.",
    "{second_invoice} It is quoted that way in B, "
      + "and resembles Ann Lee's message (reconstructed from A).",
  ]
}

test "a quotation to other people is asked for once, even an hour off, and the email is read" {
  clock = each("9:07 AM", "10:07 AM")
  case = case_of([approval(to: bo_kim)] + replies_quoting([approval(to: "Di Ray", clock: clock)]))
  expect items(case) == [
    "Any separate message from Ann Lee to Di Ray, Mar 3, 2025 at {clock}, “Invoice 101”. "
      + "It is quoted that way in B, and resembles A.",
  ]
  expect verdicts_of(case)[0].why(case) == "A quotation in B leaves out {bo_kim}"
}

test "quotations share an item unless their times are a time zone apart" {
  (clock, count) = each(("9:08 AM", 1), ("", 1), ("6:07 AM", 2))
  quotations: List<Text> = [approval(to: "Di Ray", clock: clock), approval(to: "Di Ray")]
  asked = items(case_of([approval()] + replies_quoting(quotations)))
  expect asked.size == count and asked[0].contains(if clock == "" { "9:07 AM" } else { clock })
}

test "every copy's spelling of a recipient counts" {
  copies: List<Text> = [approval(), approval(to: bo_kim)]
  (to, count) = each(("bkim@acme.example", 0), ("Bo Kim <bo@other.example>", 1))
  expect items(case_of(copies + replies_quoting([approval(to: to)]))).size == count
}

table Topic | subject: Str    | invoice: Str {
  absent    | ""              | ""
  held      | "Invoice 1"     | "1"
  second    | "Invoice 2"     | "2"
  replied   | "RE: invoice 2" | "2"
  third     | "Invoice 3"     | "3"
}

table Addressee | to: Str {
  absent        | ""
  held          | "Bo Kim"
  second        | "Di Ray"
  third         | "Ed Fox"
}

test "an item gives each other subject and recipient with its quoter, and none is asked twice" (
  drawn: List<(Topic, Addressee)>,
  is_held: Bool,
) {
  // If Ann's email is withheld, the first quotation gives its header.
  first: List<Text> = [approval(subject: Topic.held.subject)]
  quotations = drawn.first_items(9).map(it => approval(subject: it.0.subject, to: it.1.to))
  case = if is_held {
    case_of(first + replies_quoting(quotations))
  } else {
    case_of(replies_quoting(first + quotations))
  }

  expect case.missing().size == Int(not is_held) and case.altered().is_empty()

  asked = items(case).filter(it => it.starts_with("Any separate message"))
  for i, (topic, addressee) in drawn.first_items(9) {
    naming = asked.filter(it => it.contains(" {label_of(i + 1)},"))
    expect naming.size == Int(topic is not :absent | :held or addressee is not :absent | :held)
    expect naming.all(it => it.contains(addressee.to))
    expect topic == :absent or naming.all(it => it.contains("nvoice {topic.invoice}”"))
  }

  headers = asked.map(it => it.cut('.').0.lower_ascii().replace("re: ", ""))
  expect Set.of(headers).size == asked.size
}
