import csv

import ../mail/asides { Switch }
import ../mail/document { Document }
import ../helpers/boilerplate_samples { asked, asked_again, banner }
import ../helpers/emails { from_ann, from_bo, note }
import ../helpers/piles { case_as_labeled, case_of }

test "the spreadsheet has the emails to read, and then the others" {
  (first, second) = (note("Ann", "9:07", "The bolts are here."), note("Bo", "9:20", "Count them."))
  documents = [
    Document { label: "E0", text: first },
    Document { label: "E1", text: second + first },
  ]
  rows = csv.rows(spreadsheet(case_as_labeled(documents)), ',')

  // A label that a spreadsheet could take for a number gets an apostrophe.
  expect rows[1..].map(row => row.join("|")) == [
    "'E1|Mar 3, 2025 at 9:20 AM|Bo|Bolts|To read|Its text is nowhere else on the list",
    "'E0|Mar 3, 2025 at 9:07 AM|Ann|Bolts|Skip|All of it is in E1",
  ]
}

test "with switches on, the spreadsheet names what was set aside in each email" {
  texts: List<Text> = [
    from_ann(text: "{banner}\nACME000101\n{asked}"),
    from_bo() + from_ann(text: "{banner}\n{asked_again}"),
    note("Cy", "11:30 AM", "Fine."),
  ]
  on: List<Switch> = [:phrase(banner), :stamps("ACME"), :curly_quotes, :pictures, :links]
  rows = csv.rows(spreadsheet(case_of(texts, on: on), has_switches: true), ',')
  expect rows.map(row => row[4..].join("|")) == [
    "Verdict|Why|Set aside",
    "To read|Its text is nowhere else on the list|Repeated links; Picture marks; Curly quotes; “{banner}”",
    "To read|Its text is nowhere else on the list|",
    "Skip|All of it is in B, apart from boilerplate|Page stamps ACME; “{banner}”",
  ]
}
