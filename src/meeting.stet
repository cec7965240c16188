// Works out what the readers at a meeting have in common.
import ./book { Book, Point, Reader, is_behind, is_no_further, is_point, is_reader }
import ./guide { Guide, are_in_book, gets_no_more }

// Returns an imaginary reader who has passed just the points that all of these have passed. It may
// be none of them, since two readers can each have passed a page that the other's edition can't.
pub fn common_reader(book: Book, readers: [Reader]) -> Reader {
  proved require are_readers(book, readers)
  claim stands_for(book, result, readers)

  var common = readers[0]
  for reader in readers { common = in_common(book, common, reader) }

  common
}

fn in_common(book: Book, one: Reader, other: Reader) -> Reader {
  proved require is_reader(book, one), is_reader(book, other)
  claim is_reader(book, result)
  claim every point: Point {
    if is_point(book, point) {
      is_behind(book, result, point)
        == (is_behind(book, one, point) and is_behind(book, other, point))
    }
  }

  if one.edition == other.edition
      and one.position is :place(place)
      and other.position is :place(other_place) {
    return if place <= other_place { one } else { other }
  }

  count = book.chapters_read(one)
  other_count = book.chapters_read(other)
  if other_count < count { return other }
  if count < other_count or one.position is :end { return one }

  // They're in the same chapter, and nothing says that they've read any of the same words in it.
  Reader { edition: one.edition, position: :chapter(count) }
}

// Returns the editions that these readers have, once each and in the table's order.
pub fn editions(book: Book, readers: [Reader]) -> List<Size> {
  claim result == range_list(0, book.editions.size).filter(edition => has_edition(readers, edition))

  var used = List<Size>()
  for edition in 0..book.editions.size {
    if readers.any(reader => reader.edition == edition) { used.push(edition) }
  }

  used
}

// No passage, heading or name gets into the handout that `show` would hide from anyone there.
pub proof fn a_meeting_spoils_nothing(whole: Guide, book: Book, readers: [Reader], common: Reader) {
  require are_in_book(whole.spoilers, book), stands_for(book, common, readers)
  claim every reader in readers { gets_no_more(whole, book, common, reader) } by {
    guide.passing_more_takes_nothing_away(whole, book, common, reader)
  }
}

// Any readers may have left, and any of the rest may have read on, or said where they are at last.
pub proof fn leaving_or_reading_on_loses_nothing(
  whole: Guide,
  book: Book,
  before: [Reader],
  common_before: Reader,
  after: [Reader],
  common_after: Reader,
) {
  require are_readers(book, before), are_readers(book, after), are_in_book(whole.spoilers, book)
  require stands_for(book, common_before, before), stands_for(book, common_after, after)
  require every later in after {
    any earlier in before {
      earlier == later or earlier.position is :chapter(0) or is_no_further(book, earlier, later)
    }
  }

  claim gets_no_more(whole, book, common_before, common_after)

  guide.passing_more_takes_nothing_away(whole, book, common_before, common_after)
}

// `common` has passed a point exactly when every one of the readers has.
spec fn stands_for(book: Book, common: Reader, readers: [Reader]) -> Bool {
  is_reader(book, common) and every point: Point {
    if is_point(book, point) {
      is_behind(book, common, point) == is_behind_all(book, readers, point)
    }
  }
}

pub spec fn are_readers(book: Book, readers: [Reader]) -> Bool {
  readers.size > 0 and every reader in readers { is_reader(book, reader) }
}

spec fn is_behind_all(book: Book, readers: [Reader], point: Point) -> Bool {
  every reader in readers { is_behind(book, reader, point) }
}

spec fn has_edition(readers: [Reader], edition: Int) -> Bool {
  any reader in readers { reader.edition == edition }
}
