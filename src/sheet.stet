// Reads the rows of a CSV file that someone keeps in a spreadsheet.
import csv
import unicode

pub data Row { line: Int, cells: List<Text> }

// Leaves out rows of empty cells, which spreadsheets often add.
pub fn read_rows(text: Str) -> List<Row> {
  var reader = csv.reader(text, ','), rows = List<Row>()
  while reader.next() {
    cells: List<Text> = reader.row.map(cell => unicode.words(cell).join(" "))
    if cells.any(cell => not cell.is_empty()) { rows.push(Row { line: reader.line, cells }) }
  }

  rows
}
