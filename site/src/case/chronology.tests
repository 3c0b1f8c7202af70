import csv

import ../mail/asides { Switch }
import ../mail/document { Document, Fingerprint }
import ../helpers/boilerplate_samples { asked, asked_again, banner }
import ../helpers/emails { bo_kim, cy_fox, from_ann, from_bo, lunch, note }
import ../helpers/piles { case_as_labeled, cells }

// An email with this label.
fn labeled(label: Str, text: Str) -> Document { Document { label, text: "Bates: {label}\n{text}" } }

// These emails, labeled ACME001, ACME002 and so on.
fn numbered(texts: List<Text>) -> List<Document> {
  List.filled_by(texts.size, i => labeled("ACME00{i + 1}", texts[i]))
}

// Ann's email names Bo without the address that his quotation of it adds.
const original = labeled("ACME001", from_ann(to: "Bo Kim"))
const answered = labeled("ACME002", from_bo() + from_ann())
const unrelated = labeled("ACME003", lunch())

fn columns_of(documents: [Document], titles: [Str], on: [Switch] = []) -> List<Text> {
  cells(case_as_labeled(documents, on: on), titles)
}

test "each message has a row with its own words, the earliest first" {
  download = chronology(case_as_labeled([answered, unrelated, original]))
  expect download.starts_with("\u{feff}")
  expect csv.rows(download, ',').map(row => row.join("|")) == [
    "Sent|From|To|Cc|Bcc|Subject|Text|Files|Source|Notes",
    "Mar 3, 2025 at 9:07 AM|Ann Lee <alee@acme.example>|Bo Kim|||Bolts|Hold the bolts.||ACME001|",
    "Mar 3, 2025 at 10:00 AM|{cy_fox}|{bo_kim}|||Lunch|Lunch is at noon.||ACME003|",
    "Mar 3, 2025 at 11:00 AM|Bo Kim <bkim@acme.example>|Ann Lee <alee@acme.example>|||RE: Bolts|Shipping now.||ACME002|",
  ]
}

expect columns_of([], ["Text"]).is_empty()

test "copies share a row, which has the blind copies of each" {
  second = labeled("ACME004", from_ann(to: "Bo Kim\nBcc: Di Ray; Gil Roth"))
  expect columns_of([second, original, answered, unrelated], ["Source", "Bcc"])
    == ["ACME001; ACME004|Di Ray; Gil Roth", "ACME003|", "ACME002|"]
}

test "a message that's misquoted keeps its own words, and names who changed them" {
  shipped = labeled("ACME002", from_bo() + from_ann(text: "Ship the bolts."))
  expect columns_of([original, shipped, unrelated], ["Text", "Notes"])
    == ["Hold the bolts.|Altered in ACME002", "Lunch is at noon.|", "Shipping now.|"]

  sold = labeled("ACME000", note("Di Ray", "11:30 AM", "Why?") + from_ann(text: "Sell the bolts."))
  faithful = labeled("ACME006", note("Ed Orr", "11:40 AM", "Fine.") + from_ann())
  expect columns_of([original, shipped, sold, faithful], ["Source", "Notes"])[0]
    == "ACME001|Altered in ACME000; ACME002"
}

test "a reconstructed message has a row that says so, and names its sources" {
  expect columns_of([answered], ["Sent", "Text", "Source", "Notes"]) == [
    "Mar 3, 2025 at 9:07 AM|Hold the bolts.|Reconstructed from ACME002|",
    "Mar 3, 2025 at 11:00 AM|Shipping now.|ACME002|",
  ]

  later = labeled("ACME000", note("Di Ray", "11:30 AM", "Why?") + from_ann(text: "Sell the bolts."))
  expect columns_of([answered, later], ["Text", "Source", "Notes"])[0]
    == "Hold the bolts.|Reconstructed from ACME000; ACME002|Altered in ACME000"
}

test "an email that a reconstructed message may be has its own row, and neither is altered" {
  doubtful = from_ann(clock: "9:08 AM", text: "Go.")
  expect columns_of(numbered([from_ann(), from_bo() + doubtful]), ["Text", "Source", "Notes"])[..2]
    == ["Hold the bolts.|ACME001|", "Go.|Reconstructed from ACME002|"]
}

test "people, files and paragraphs each stay in their cell" {
  fields = "Cc: Di Ray; Cy Fox\nAttachments: test.pdf; photo.jpg"
  email = labeled("ACME001", from_ann(to: "Bo Kim\n{fields}", text: "Hold \"lot 7\",\n\nDée says."))
  expect columns_of([email], ["Cc", "Files", "Text"])
    == [`Di Ray; Cy Fox|test.pdf; photo.jpg|Hold "lot 7", Dée says.`]
}

test "a cell can't run as a formula, or be changed as a number" {
  text = each("=1+1", "@SUM(A1)", "- Hold.", "007")
  expect columns_of(numbered([from_ann(text: text)]), ["Text"]) == ["'{text}"]
}

test "a file is named once, however many copies and quotations have it" {
  named = labeled("ACME001", from_ann(to: "Bo Kim\nAttachments: test.pdf"))
  files = ["1", "2"].map(digest => Fingerprint { name: "photo.jpg", digest })
  carried = Document { ..original, files: [Fingerprint { name: "test.pdf", digest: "0" }] + files }
  quotation = from_ann(subject: "Bolts\nAttachments: test.pdf; memo.doc")
  expect columns_of([named, carried, labeled("ACME002", from_bo() + quotation)], ["Files"])
    == ["test.pdf; photo.jpg; photo.jpg; memo.doc", ""]
}

test "a date alone comes first in its day, and no date comes last" {
  di = labeled("ACME005", "From: Di Ray\nSent: March 3, 2025\nSubject: Lot\n\nIt's closed.")
  undated = labeled("ACME003", lunch(sent: ""))
  expect columns_of([original, answered, undated, di], ["Source", "Sent"]) == [
    "ACME005|Mar 3, 2025",
    "ACME001|Mar 3, 2025 at 9:07 AM",
    "ACME002|Mar 3, 2025 at 11:00 AM",
    "ACME003|date unknown",
  ]

  around = [
    labeled("A", lunch(sent: "04.03.2025 14:05")),
    labeled("AA", lunch(sent: "March 3, 2025 12:00 AM")),
    labeled("Z", lunch(sent: "March 2, 2025 11:50 PM")),
    labeled("Y", lunch(sent: "March 3, 9999 9:00 AM")),
  ]
  expect columns_of([di] + around, ["Source"]) == ["Z", "ACME005", "AA", "Y", "A"]
}

test "ties go alphabetically by Source, whatever the seconds are" {
  tied = labeled("ACME003", lunch(sent: "March 3, 2025 {each("9:07", "9:07:00")} AM"))
  first = Document { ..original, text: original.text.replace("9:07", each("9:07", "9:07:45")) }
  expect columns_of([tied, first, answered], ["Source"]) == ["ACME001", "ACME003", "ACME002"]
}

test "neither capitals nor accents put a label out of order" {
  labels: List<Text> = ["ann.eml", "Bo.eml", "émile.eml", "Zed.eml"]
  expect columns_of(labels.map(it => labeled(it, lunch())), ["Source"]) == [labels.join("; ")]
  expect columns_of(labels.map(it => labeled(it, note("Cy", "9:07", it))), ["Source"]) == labels
}

test "a reply from another time zone can come before what it answers" {
  reply = from_bo(clock: "11:00 AM -0800") + from_ann(clock: "9:07 AM -0800")
  expect columns_of(numbered([from_ann(clock: "12:07 PM -0500"), reply]), ["Sent", "Text"])
    == ["Mar 3, 2025 at 11:00 AM|Shipping now.", "Mar 3, 2025 at 12:07 PM|Hold the bolts."]
}

test "what's set aside is left out, and the notes say so" {
  titles = ["Text", "Notes"]
  warned = labeled("ACME001", from_ann(text: "{banner}\n\nHold the bolts."))
  on: List<Switch> = [:phrase(banner)]
  expect columns_of([warned], titles) == ["{banner} Hold the bolts.|"]
  expect columns_of([warned], titles, on: on) == ["Hold the bolts.|Boilerplate set aside"]
  expect columns_of(numbered([from_ann(text: banner)]), titles, on: on)
    == ["|Boilerplate set aside"]
  shipped = labeled("ACME002", from_bo() + from_ann(text: "Ship the bolts."))
  expect columns_of([warned, shipped], titles, on: on)[0]
    == "Hold the bolts.|Altered in ACME002; Boilerplate set aside"
}

test "only the text that a row was taken from counts for that note" {
  on: List<Switch> = [:links, :pictures, :curly_quotes]
  reply = labeled("ACME002", from_bo() + from_ann(text: asked_again))
  expect columns_of([labeled("ACME001", from_ann(text: asked)), reply], ["Text", "Notes"], on: on)
    == ["{asked}|", "Shipping now.|"]
  expect columns_of([reply], ["Text", "Notes"], on: on)
    == ["{asked}|Boilerplate set aside", "Shipping now.|"]
  expect columns_of(numbered([from_ann(text: "Don’t.")]), ["Text", "Notes"], on: on)
    == ["Don't.|Boilerplate set aside"]
}
