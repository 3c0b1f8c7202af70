// The reading list as it's downloaded.
import ./case { Case }
import ./spreadsheets { sheet_of }
import ./verdicts { reading_list, skipped, verdicts_of }

const column_titles: List<Text> = [
  "Email", "Sent", "From", "Subject", "Verdict", "Why", "Set aside",
]

// A spreadsheet that accounts for every email: first those to read, and then the rest. It has its
// last column only while a switch is on.
pub fn spreadsheet(case: Case, has_switches: Bool = false) -> Text {
  verdicts = verdicts_of(case)
  columns = column_titles.size - if has_switches { 0 } else { 1 }
  rows = (reading_list(case) + skipped(case)).map(email => {
    header = case.emails[email].header()
    verdict = verdicts[email]
    switches = case.emails[email].switches().sorted_by(it => it.order())
    [
      case.emails[email].label,
      header.when(),
      header.from_line(),
      header.subject,
      verdict.word(),
      verdict.why(case),
      switches.map(it => it.title()).join("; "),
    ][..columns].list()
  })

  sheet_of(column_titles[..columns], rows)
}
