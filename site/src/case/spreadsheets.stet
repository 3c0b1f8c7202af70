// Writes the files that the page downloads.
import csv

// No cell can run as a formula, or be changed as if it were a number.
pub fn sheet_of(titles: [Text], rows: [List<Text>]) -> Text {
  var writer = csv.Writer.for_people(',', List.filled(titles.size, csv.ColumnFormat.words))
  writer.write_row(titles)
  for row in rows { writer.write_row(row) }

  // Excel needs this mark to read the file as UTF-8.
  "\u{feff}{writer.take_text()}"
}
