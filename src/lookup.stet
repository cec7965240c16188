// Finds the edition, chapter or place in a book that a reader or a librarian has named.
import unicode
import ./book { Book, Edition, Place, Point, Position, Reader, is_point, is_reader }
import ./notation
import ./references { Reference }

pub table Problem | message: Str {
  unknown_edition | "the table has no such edition"
  unknown_chapter | "the table has no such chapter"
  not_a_point     | "expected a point such as: ch 3, paperback 57 or audio 1:02:03"
  not_a_page      | "expected a page number, such as 57"
  not_a_time      | "expected a time as H:MM:SS, such as 1:02:03"
  before_start    | "that's before the first chapter of the edition"
  after_end       | "that's past the end of the edition"
  backward_range  | "a range has to end after it starts"
}

// Reads a position such as "57", "1:02:03", "ch 3" or "end".
pub fn reader(book: Book, edition_name: Str, position_text: Str) -> Reader {
  claim if succeeds { is_reader(book, result) }
  claim if succeeds {
    notation.key(book.editions[result.edition].name) == notation.key(edition_name)
  }

  edition = find_edition(book, edition_name)
  position: Position = if notation.key(position_text) == "end" {
    :end
  } else if notation.chapter_label(position_text) is some(label) {
    :chapter(find_chapter(book, label))
  } else {
    (before, place) = split_place(position_text)
    if not without_page_word(before).is_empty() { fail not_a_place(book.editions[edition]) }
    :place(find_place(book.editions[edition], place))
  }

  Reader { edition, position }
}

// Reads a point such as "ch 3", "large print p. 57", "audio 1:02:03" or "end".
pub fn point(book: Book, text: Str) -> Point {
  claim if succeeds { is_point(book, result) }

  if notation.key(text) == "end" { return :chapter(book.chapters.size - 1) }
  if notation.chapter_label(text) is some(label) { return :chapter(find_chapter(book, label)) }

  (edition, place) = split_edition(book, text)
  :place(edition, find_place_in_story(book.editions[edition], place))
}

// Reads a chapter, a place or a range of places, such as "paperback 57-59".
pub fn reference(book: Book, text: Str) -> Reference {
  if notation.chapter_label(text) is some(label) { return :chapter(find_chapter(book, label)) }

  (edition, range) = split_edition(book, text)
  dashed = range.replace("–", "-")
  (first_text, last_text) = dashed.cut('-')
  first = find_place_in_story(book.editions[edition], first_text)
  last = find_place_in_story(book.editions[edition], last_text else first_text)
  if last < first { fail Problem.backward_range }
  :places(edition, first, last)
}

fn split_edition(book: Book, text: Str) -> (Size, Text) {
  (before, place) = split_place(text)

  // An edition's own name may end in "page".
  is_name = book.editions.any(edition => notation.key(edition.name) == notation.key(before))
  edition_name: Str = if is_name { before } else { without_page_word(before) }
  if edition_name.is_empty() { fail Problem.not_a_point }
  (find_edition(book, edition_name), place)
}

// Splits "large print p. 57" into "large print p." and "57".
fn split_place(text: Str) -> (Text, Text) {
  var words = unicode.words(text)
  place = words.pop() else ""
  (words.join(" "), place.trim_prefix("pp.").trim_prefix("p."))
}

fn without_page_word(text: Str) -> Str {
  word = text.cut_last(' ').1 else text
  is_page_word = notation.key(word) is "p" | "p." | "pp" | "pp." | "page" | "pages"
  if is_page_word { text.trim_suffix(word).trim_end() } else { text }
}

pub fn find_edition(book: Book, name: Str) -> Size {
  wanted = notation.key(name)
  book.editions.find_where(edition => notation.key(edition.name) == wanted)
    else fail Problem.unknown_edition
}

// A table may label chapter 2 "Chapter 2".
fn find_chapter(book: Book, label: Str) -> Size {
  wanted = notation.key(label)
  book.chapters.find_where(chapter => notation.key(chapter) == wanted)
    else book.chapters.find_where(
      chapter => notation.chapter_label(notation.key(chapter)) == wanted
    )
    else fail Problem.unknown_chapter
}

// A place past the end is refused and not taken as the end, since a typo would spoil the book.
fn find_place(edition: Edition, text: Str) -> Place {
  place = notation.read_place(edition.unit, text) else fail not_a_place(edition)
  if place > edition.last { fail Problem.after_end }
  place
}

fn find_place_in_story(edition: Edition, text: Str) -> Place {
  place = find_place(edition, text)
  if place < edition.starts[0].place { fail Problem.before_start }
  place
}

fn not_a_place(edition: Edition) -> Problem {
  match edition.unit {
    :pages => :not_a_page
    :seconds => :not_a_time
  }
}
