// The text of a spreadsheet to download.
import csv

// The writer decides how cells are quoted.
pub fn text(take writer: csv.Writer, headings: [Text], rows: [List<Text>]) -> Text {
  writer.write_row(headings)
  for row in rows { writer.write_row(row) }

  // Without the byte-order mark, Excel garbles names that have accents.
  "\u{feff}{writer.take_text()}"
}
