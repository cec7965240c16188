// Works out what the readers at a meeting have in common.
import ./book { Book, Point, Reader, is_behind, is_point, is_reader }

// Returns an imaginary reader who has passed just the points that all of these have passed. It may
// be none of them, since two readers can each have passed a page that the other's edition can't.
pub fn common_reader(book: Book, readers: [Reader]) -> Reader {
  proved require are_readers(book, readers)
  claim is_reader(book, result)
  claim every point: Point {
    if is_point(book, point) {
      is_behind(book, result, point) == is_behind_all(book, readers, point)
    }
  }

  var common = readers[0]
  for reader in readers { common = in_common(book, common, reader) }
  common
}

fn in_common(book: Book, one: Reader, other: Reader) -> Reader {
  if one.edition == other.edition
      and one.position is :place(place)
      and other.position is :place(other_place) {
    return if place <= other_place { one } else { other }
  }

  count = book.chapters_read(one)
  other_count = book.chapters_read(other)
  if other_count < count { return other }
  if count < other_count or one.position is :end { return one }

  // They're in the same chapter, and nothing says that they've read any of the same words in it.
  Reader { edition: one.edition, position: :chapter(count) }
}

// Returns the editions that these readers have, once each and in the table's order.
pub fn editions(book: Book, readers: [Reader]) -> List<Size> {
  var used = List<Size>()
  for edition in 0..book.editions.size {
    if readers.any(reader => reader.edition == edition) { used.push(edition) }
  }

  used
}

pub spec fn are_readers(book: Book, readers: [Reader]) -> Bool {
  readers.size > 0 and every reader in readers { is_reader(book, reader) }
}

pub spec fn is_behind_all(book: Book, readers: [Reader], point: Point) -> Bool {
  every reader in readers { is_behind(book, reader, point) }
}
