// Reads a book group's sign-up sheet. It's a CSV file with a row for each reader.
import csv
import unicode
import ./book { Book, Position, Reader, is_reader }
import ./lookup
import ./sheet { Row }

// `position` is none if they haven't said where they are.
pub data Member { name: Text, edition: Size, position: Position? }

// Someone who hasn't said is in the first chapter, where they've passed nothing.
pub fn Member.reader(self) -> Reader {
  Reader { edition: @edition, position: @position else :chapter(0) }
}

// The messages quote no cells, since those tell who's behind, and may name a chapter.
pub table Problem  | message: Str {
  not_csv          | "this isn't valid CSV"
  bad_header       | "expected a header that has name, edition and at, once each"
  no_readers       | "expected a row for each reader below the header"
  wrong_cell_count | "this row doesn't have one cell for each column of the header"
  no_name          | "each reader needs a name"
}

pub type Cause = roster(Problem) | reader(lookup.Problem)
pub data Mistake { line: Int, cause: Cause }

pub fn Mistake.message(self) -> Str {
  match @cause {
    :roster(problem) => problem.message
    :reader(problem) => problem.message
  }
}

fn mistake_on(line: Int, problem: Problem) -> Mistake { Mistake { line, cause: :roster(problem) } }

type Columns { name: Size, edition: Size, at: Size }

pub fn read(book: Book, text: Str) -> List<Member> {
  claim if succeeds {
    result.size > 0 and every member in result { is_reader(book, member.reader()) }
  }

  strict = csv.repair(text, ',', csv.Leniency { trim_around_quotes: true })
  rows = sheet.read_rows(strict) catch e { fail mistake_on(e.line, :not_csv) }
  header = rows.first() else fail mistake_on(1, :bad_header)
  columns = Columns {
    name: find_column(header, "name"),
    edition: find_column(header, "edition"),
    at: find_column(header, "at"),
  }

  if rows.size == 1 { fail mistake_on(header.line, :no_readers) }

  var members = List<Member>()
  for row in rows[1..] {
    if row.cells.size != header.cells.size { fail mistake_on(row.line, :wrong_cell_count) }
    members.push(read_member(book, row, columns))
  }

  members
}

fn find_column(header: Row, title: Str) -> Size {
  titles = header.cells.map(cell => unicode.name_key(cell))
  column = titles.find_where(each => each == title) else fail mistake_on(header.line, :bad_header)
  if titles[column + 1..].any(each => each == title) { fail mistake_on(header.line, :bad_header) }
  column
}

fn read_member(book: Book, row: Row, columns: Columns) -> Member {
  claim if succeeds { is_reader(book, result.reader()) }

  name = row.cells[columns.name]
  if name.is_empty() { fail mistake_on(row.line, :no_name) }

  find_member(book, name, row.cells[columns.edition], row.cells[columns.at]) catch problem {
    fail Mistake { line: row.line, cause: :reader(problem) }
  }
}

fn find_member(book: Book, name: Str, edition: Str, at: Str) -> Member {
  if at.is_empty() {
    return Member { name, edition: lookup.find_edition(book, edition), position: none }
  }

  reader = lookup.reader(book, edition, at)
  Member { name, edition: reader.edition, position: reader.position }
}
