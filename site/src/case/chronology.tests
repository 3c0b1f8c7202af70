import csv

import ../mail/asides { Switch }
import ../mail/document { Document, Fingerprint }
import ../helpers/cluttered { asked, asked_again, banner, bolts, reply }
import ../helpers/piles { ann_lee, note, read_columns }

// An email with this label.
pub fn labeled(label: Str, text: Str) -> Document {
  Document { label, text: "Bates: {label}\n{text}" }
}

pub fn ann(text: Str = "Hold the bolts.", fields: Str = "") -> Document {
  labeled("ACME001", note(ann_lee, "9:07 AM", text, fields: "To: Bo Kim\n{fields}Subject: Bolts"))
}

pub fn bo(quotation: Str = bolts(), label: Str = "ACME002") -> Document {
  labeled(label, reply(quotation: quotation))
}

pub fn cy(sent: Str = "Sent: March 3, 2025 10:00 AM\n", label: Str = "ACME003") -> Document {
  labeled(label, "From: Cy Fox\n{sent}To: Bo Kim\nSubject: Lunch\n\nLunch is at noon.\n")
}

fn download_of(documents: [Document], on: [Switch] = []) -> Text {
  chronology(Case.of(Map.of(documents, it => (it.id(), it)), on: on))
}

fn columns_of(documents: [Document], titles: [Str], on: [Switch] = []) -> List<Text> {
  read_columns(download_of(documents, on: on), titles)
}

test "each message has a row with its own words, the earliest first" {
  download = download_of([bo(), cy(), ann()])
  expect download.starts_with("\u{feff}")
  expect csv.rows(download, ',').map(row => row.join("|")) == [
    "Sent|From|To|Cc|Bcc|Subject|Text|Files|Source|Notes",
    "Mar 3, 2025 at 9:07 AM|Ann Lee <alee@acme.example>|Bo Kim|||Bolts|Hold the bolts.||ACME001|",
    "Mar 3, 2025 at 10:00 AM|Cy Fox|Bo Kim|||Lunch|Lunch is at noon.||ACME003|",
    "Mar 3, 2025 at 11:00 AM|Bo Kim <bkim@acme.example>|Ann Lee <alee@acme.example>|||RE: Bolts|Shipping now.||ACME002|",
  ]
}

expect columns_of([], ["Text"]).is_empty()

test "copies share a row, which has the blind copies of each" {
  second = Document { ..ann(fields: "Bcc: Di Ray; Gil Roth\n"), label: "ACME004" }
  expect columns_of([second, ann(), bo(), cy()], ["Source", "Bcc"])
    == ["ACME001; ACME004|Di Ray; Gil Roth", "ACME003|", "ACME002|"]
}

test "a message that's misquoted keeps its own words, and names who changed them" {
  shipped = bolts(text: "Ship the bolts.")
  expect columns_of([ann(), bo(quotation: shipped), cy()], ["Text", "Notes"])
    == ["Hold the bolts.|Altered in ACME002", "Lunch is at noon.|", "Shipping now.|"]

  sold = labeled("ACME000", note("Di Ray", "11:30 AM", "Why?") + bolts(text: "Sell the bolts."))
  faithful = labeled("ACME006", note("Ed Orr", "11:40 AM", "Fine.") + bolts())
  expect columns_of([ann(), bo(quotation: shipped), sold, faithful], ["Source", "Notes"])[0]
    == "ACME001|Altered in ACME000; ACME002"
}

test "a reconstructed message has a row that says so, and names its sources" {
  expect columns_of([bo()], ["Sent", "Text", "Source", "Notes"]) == [
    "Mar 3, 2025 at 9:07 AM|Hold the bolts.|Reconstructed from ACME002|",
    "Mar 3, 2025 at 11:00 AM|Shipping now.|ACME002|",
  ]

  later = labeled("ACME000", note("Di Ray", "11:30 AM", "Why?") + bolts(text: "Sell the bolts."))
  expect columns_of([bo(), later], ["Text", "Source", "Notes"])[0]
    == "Hold the bolts.|Reconstructed from ACME000; ACME002|Altered in ACME000"
}

test "an email that a reconstructed message may be has its own row, and neither is altered" {
  doubtful = bolts(text: "Go.").replace("9:07", "9:08")
  expect columns_of([ann(), bo(quotation: doubtful)], ["Text", "Source", "Notes"])[..2]
    == ["Hold the bolts.|ACME001|", "Go.|Reconstructed from ACME002|"]
}

test "people, files and paragraphs each stay in their cell" {
  fields = "Cc: Di Ray; Cy Fox\nAttachments: test.pdf; photo.jpg\n"
  email = ann(text: "Hold \"lot 7\",\n\nDée says.", fields: fields)
  expect columns_of([email], ["Cc", "Files", "Text"])
    == [`Di Ray; Cy Fox|test.pdf; photo.jpg|Hold "lot 7", Dée says.`]
}

test "a cell can't run as a formula, or be changed as a number" {
  text = each("=1+1", "@SUM(A1)", "- Hold.", "007")
  expect columns_of([ann(text: text)], ["Text"]) == ["'{text}"]
}

test "a file is named once, however many copies and quotations have it" {
  named = ann(fields: "Attachments: test.pdf\n")
  files = ["1", "2"].map(digest => Fingerprint { name: "photo.jpg", digest })
  carried = Document { ..ann(), files: [Fingerprint { name: "test.pdf", digest: "0" }] + files }
  quotation = bolts().replace("Subject: Bolts", "Subject: Bolts\nAttachments: test.pdf; memo.doc")
  expect columns_of([named, carried, bo(quotation: quotation)], ["Files"])
    == ["test.pdf; photo.jpg; photo.jpg; memo.doc", ""]
}

test "a date alone comes first in its day, and no date comes last" {
  di = labeled("ACME005", "From: Di Ray\nSent: March 3, 2025\nSubject: Lot\n\nIt's closed.")
  expect columns_of([ann(), bo(), cy(sent: ""), di], ["Source", "Sent"]) == [
    "ACME005|Mar 3, 2025",
    "ACME001|Mar 3, 2025 at 9:07 AM",
    "ACME002|Mar 3, 2025 at 11:00 AM",
    "ACME003|date unknown",
  ]

  around = [
    cy(sent: "Sent: 04.03.2025 14:05\n", label: "A"),
    cy(sent: "Sent: March 3, 2025 12:00 AM\n", label: "AA"),
    cy(sent: "Sent: March 2, 2025 11:50 PM\n", label: "Z"),
    cy(sent: "Sent: March 3, 9999 9:00 AM\n", label: "Y"),
  ]
  expect columns_of([di] + around, ["Source"]) == ["Z", "ACME005", "AA", "Y", "A"]
}

test "ties go alphabetically by Source, whatever the seconds are" {
  tied = cy(sent: "Sent: March 3, 2025 {each("9:07", "9:07:00")} AM\n")
  first = Document { ..ann(), text: ann().text.replace("9:07", each("9:07", "9:07:45")) }
  expect columns_of([tied, first, bo()], ["Source"]) == ["ACME001", "ACME003", "ACME002"]
}

test "neither capitals nor accents put a label out of order" {
  labels: List<Text> = ["ann.eml", "Bo.eml", "émile.eml", "Zed.eml"]
  expect columns_of(labels.map(it => cy(label: it)), ["Source"]) == [labels.join("; ")]
  expect columns_of(labels.map(it => labeled(it, note("Cy", "9:07", it))), ["Source"]) == labels
}

test "a reply from another time zone can come before what it answers" {
  question = labeled("ACME001", bolts().replace("9:07 AM", "12:07 PM -0500"))
  answer = labeled("ACME002", reply().replace(" AM", " AM -0800"))
  expect columns_of([question, answer], ["Sent", "Text"])
    == ["Mar 3, 2025 at 11:00 AM|Shipping now.", "Mar 3, 2025 at 12:07 PM|Hold the bolts."]
}

test "what's set aside is left out, and the notes say so" {
  titles = ["Text", "Notes"]
  warned = ann(text: "{banner}\n\nHold the bolts.")
  on: List<Switch> = [:phrase(banner)]
  expect columns_of([warned], titles) == ["{banner} Hold the bolts.|"]
  expect columns_of([warned], titles, on: on) == ["Hold the bolts.|Boilerplate set aside"]
  expect columns_of([ann(text: banner)], titles, on: on) == ["|Boilerplate set aside"]
  expect columns_of([warned, bo(quotation: bolts(text: "Ship the bolts."))], titles, on: on)[0]
    == "Hold the bolts.|Altered in ACME002; Boilerplate set aside"
}

test "only the text that a row was taken from counts for that note" {
  on: List<Switch> = [:links, :pictures, :curly_quotes]
  answer = bo(quotation: bolts(text: asked_again))
  expect columns_of([ann(text: asked), answer], ["Text", "Notes"], on: on)
    == ["{asked}|", "Shipping now.|"]
  expect columns_of([answer], ["Text", "Notes"], on: on)
    == ["{asked}|Boilerplate set aside", "Shipping now.|"]
  expect columns_of([ann(text: "Don’t.")], ["Text", "Notes"], on: on)
    == ["Don't.|Boilerplate set aside"]
}
