// Dates each of a character's names, and refuses those whose order is in doubt.
//
// A name's date is the latest chapter among its `from` and the marks around it. `cast` takes names
// in the order of their dates, and those with the same date in the order that they were written.
import ./book { Book, Point }
import ./mistakes { Mistake }
import ./passages { Spoiler }
import ./pieces { Character, Piece, say_the_same }

// Names from one chapter go by their written order, so that mustn't go against the book's.
pub fn check_written_order(book: Book, pieces: [Piece]) {
  var by_id_and_chapter = Map<(Text, Size), List<(Point, Text)>>()
  for Piece { line, part } in pieces {
    :character(Character { id, name, from: some(from), .. }) = part else continue
    edit above = by_id_and_chapter.get_or_insert((id, book.chapter_of(from)), [])
    if above.any(((point, other_name)) => point.is_later_in_chapter(from) and other_name != name) {
      fail Mistake { line, cause: :markup(:names_out_of_order) }
    }

    above.push((from, name))
  }
}

// Notes how late each name comes out, since a librarian may write them in any order.
pub fn assign(book: Book, edit pieces: List<Piece>, spoilers: [Spoiler]) {
  claim say_the_same(old pieces, pieces)

  for at in 0..pieces.size {
    if edit pieces[at].part is :character(character) {
      for spoiler in spoilers {
        if spoiler.from <= at < spoiler.to {
          character.chapters_needed =
            max(character.chapters_needed, book.chapter_of(spoiler.point) + 1)
        }
      }
    }
  }
}

// If a mark dates a name later than its `from` does, either could be meant to order it among the
// character's others. This needs the dates from `assign`.
pub fn check_against_from(book: Book, pieces: [Piece]) {
  var names = Map<Text, Set<Text>>()
  for piece in pieces {
    if piece.part is :character(character) {
      _ = names.get_or_insert(character.id, Set()).add(character.name)
    }
  }

  for Piece { line, part } in pieces {
    if part is :character(character)
        and character.from is some(from)
        and character.chapters_needed > book.chapter_of(from) + 1
        and names[character.id].size > 1 {
      fail Mistake { line, cause: :markup(:two_dates) }
    }
  }
}
