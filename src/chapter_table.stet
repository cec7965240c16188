// Reads the table of chapter starts. It's a CSV file with a column for each edition, a row for each
// chapter, and a last row that gives each edition's last page or running time.
import ./book { Book, Edition, Start, Unit }
import ./notation
import ./sheet { Row }

// The messages quote no cells, since a chapter's label may give something away.
pub table Problem   | message: Str {
  not_csv           | "this isn't valid CSV"
  no_editions       | "expected a header such as: chapter,paperback,audio"
  bad_edition_name  | "each edition needs a name of its own that doesn't begin with ch or chapter"
  wrong_cell_count  | "this row doesn't have one cell for each column of the header"
  bad_chapter_label | "each chapter needs a label of its own, and only the last row can be end"
  no_end            | "expected rows of chapters, and then a last row labeled end"
  bad_place         | "expected a page such as 57 or a time such as 1:02:03, the same kind all down a column"
  out_of_order      | "a chapter has to start after the one above it (write 57+ if it starts partway down page 57)"
  ends_early        | "an edition can't end before its last chapter starts"
}

pub data Mistake { line: Int, problem: Problem }

fn mistake_in(row: Row, problem: Problem) -> Mistake { Mistake { line: row.line, problem } }

pub fn read(text: Str) -> Book {
  rows = sheet.read_rows(text) catch e { fail Mistake { line: e.line, problem: :not_csv } }
  header = rows.first() else fail Mistake { line: 1, problem: :no_editions }
  check_header(header)
  if rows.first_where(row => row.cells.size != header.cells.size) is some(row) {
    fail mistake_in(row, :wrong_cell_count)
  }

  end_row = rows[rows.size - 1]
  if rows.size < 3 or notation.key(end_row.cells[0]) != "end" { fail mistake_in(end_row, :no_end) }
  chapter_rows = rows[1..rows.size - 1]
  chapters = read_labels(chapter_rows)

  var editions = List<Edition>()
  for column in 1..header.cells.size {
    editions.push(read_edition(header.cells[column], column, chapter_rows, end_row))
  }

  Book { chapters, editions }
}

fn check_header(header: Row) {
  if header.cells.size < 2 or notation.key(header.cells[0]) != "chapter" {
    fail mistake_in(header, :no_editions)
  }

  var taken = Set.of([notation.key("")])
  for name in header.cells[1..] {
    if not taken.add(notation.key(name)) or notation.chapter_label(name) is not none {
      fail mistake_in(header, :bad_edition_name)
    }
  }
}

fn read_labels(rows: [Row]) -> List<Text> {
  var taken = Set.of([notation.key(""), notation.key("end")])
  for row in rows {
    if not taken.add(notation.key(row.cells[0])) { fail mistake_in(row, :bad_chapter_label) }
  }

  rows.map(row => row.cells[0])
}

fn read_edition(name: Str, column: Size, chapter_rows: [Row], end_row: Row) -> Edition {
  unit: Unit = if chapter_rows[0].cells[column].has(':') { :seconds } else { :pages }
  var starts = List<Start>()
  for row in chapter_rows {
    start = read_start(unit, row.cells[column]) else fail mistake_in(row, :bad_place)
    if starts.last() is some(above) and not above.is_before(start) {
      fail mistake_in(row, :out_of_order)
    }

    starts.push(start)
  }

  last = notation.read_place(unit, end_row.cells[column]) else fail mistake_in(end_row, :bad_place)
  if starts.any(start => start.place > last) { fail mistake_in(end_row, :ends_early) }
  Edition { name, unit, starts, last }
}

fn read_start(unit: Unit, cell: Str) -> Start? {
  place = try notation.read_place(unit, cell.trim_suffix("+"))
  Start { place, is_partway: cell.ends_with("+") }
}
