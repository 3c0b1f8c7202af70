// Whether each message that was never handed over is asked for.
import ./case { Case }
import ./piles { note, pile }

fn requested(texts: List<Text>) -> List<Text> {
  case = Case(pile(texts))
  headers = case.missing().map(number => case.messages[number].header)
  headers.map(header => "{header.sender.short()}, {header.when()}")
}

test "a quotation with no header doesn't make two people's messages one" {
  expect requested([
    note("Di", "8:00", "Good.\n> Approved."),
    note("Cy", "9:40", "Thanks.") + note("Ann", "9:07", "Approved."),
    note("Ed", "9:50", "At last.") + note("Bo", "9:20", "Approved."),
  ]) == ["Ann, Mar 3, 2025 at 9:07 AM", "Bo, Mar 3, 2025 at 9:20 AM"]
}
