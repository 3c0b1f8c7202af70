// Whether each message that was never handed over is asked for.
import ../helpers/emails { note }
import ../helpers/piles { case_of }

fn requested(texts: List<Text>) -> List<Text> {
  case = case_of(texts)
  headers = case.missing().map(number => case.messages[number].header)
  headers.map(header => "{header.sender.short()}, {header.when()}")
}

test "a quotation with no header doesn't make two people's messages one" {
  expect requested([
    note("Di", "8:00", "Good.\n> Approved."),
    note("Cy", "9:40", "Thanks.") + note("Ann", "9:07", "Approved."),
    note("Ed", "9:50", "At last.") + note("Bo", "9:20", "Approved."),
  ]) == ["Ann, Mar 3, 2025 at 9:07 AM", "Bo, Mar 3, 2025 at 9:20 AM"]
}

// All of these say "Approved.", and none was handed over.
table Approval | sender: Str | day: Int | clock: Str {
  first        | "Ann"       | 3        | "9:07 AM"
  by_another   | "Bo"        | 3        | "9:07 AM"
  later        | "Ann"       | 3        | "9:20 AM"
  next_week    | "Ann"       | 10       | "9:07 AM"
}

table Style | heading: Str                             | is_exact: Bool {
  bare      | ""                                       | false
  named     | "WHO wrote:"                             | false
  dated     | "On March DAY, 2025, WHO wrote:"         | false
  gmail     | "On March DAY, 2025 at CLOCK WHO wrote:" | true
  outlook   | "> From: WHO\n> Sent: March DAY, 2025 CLOCK\n>" | true
}

test "each message with a known sender and time is requested once, whatever else quotes its words" (
  quotations: List<(Approval, Style)>,
) {
  texts = List.filled_by(quotations.size, i => {
    (approval, style) = quotations[i]
    heading = style.heading
      .replace("WHO", approval.sender)
      .replace("DAY", "{approval.day}")
      .replace("CLOCK", approval.clock)
    note("Reader {i}", "11:45 PM", "Reply {i}.\n{heading}\n> Approved.")
  })

  found = requested(texts)
  for (approval, style) in quotations {
    wanted = "{approval.sender}, Mar {approval.day}, 2025 at {approval.clock}"
    if style.is_exact { expect found.count(it => it == wanted) == 1 }
  }
}
