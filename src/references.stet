// Translates references into the reader's edition.
import ./book { Book, Edition, Place, Start }
import ./notation

// A chapter, or the places from `first` to `last` in one edition, which may be just one.
pub type Reference = chapter(Size) | places(edition: Size, first: Place, last: Place)

// Returns text such as "p. 57", "about pp. 84–86", "about 1:02:03" or "chapter 3 (p. 31)".
pub fn describe(book: Book, reference: Reference, edition: Size) -> Text {
  own = book.editions[edition]
  match reference {
    :chapter(chapter) => {
      start = notation.place_text(own.unit, own.starts[chapter].place)
      "{notation.chapter_text(book.chapters[chapter])} ({start})"
    }
    :places(written_in, first, last) if written_in == edition =>
      notation.range_text(own.unit, first, last)
    :places(written_in, first, last) => {
      other = book.editions[written_in]
      range =
        notation.range_text(own.unit, translate(other, own, first), translate(other, own, last))
      start = other.starts[other.chapter_at(first)]
      is_exact = first == last and start == Start { place: first }
      if is_exact { range } else { "about {range}" }
    }
  }
}

// Returns the place that's as far through the same chapter of the other edition, rounded back.
pub fn translate(from: Edition, to: Edition, place: Place) -> Place {
  require from.starts.size == to.starts.size, from.starts[0].place <= place <= from.last

  // The answer has some of the same chapter on it, and a chapter's start goes to its start.
  claim every chapter in 0..from.starts.size {
    if is_last_chapter_on(from, chapter, place) {
      has_some_of(to, chapter, result)
        and if place == from.starts[chapter].place { result == to.starts[chapter].place }
    }
  }

  chapter = from.chapter_at(place)
  into_chapter = place - from.starts[chapter].place
  to.starts[chapter].place + into_chapter * length(to, chapter) / length(from, chapter)
}

// Returns how many pages or seconds have some of the chapter in them.
fn length(edition: Edition, chapter: Size) -> Int {
  last = match edition.starts.get(chapter + 1) {
    some(next) => if next.is_partway { next.place } else { next.place - 1 }
    none => edition.last
  }

  last - edition.starts[chapter].place + 1
}

spec fn is_last_chapter_on(edition: Edition, chapter: Int, place: Int) -> Bool {
  has_some_of(edition, chapter, place) and not has_some_of(edition, chapter + 1, place)
}

spec fn has_some_of(edition: Edition, chapter: Int, place: Int) -> Bool {
  edition.starts.get(chapter) is some(start)
    and start.place <= place <= edition.last
    and if edition.starts.get(chapter + 1) is some(next) {
      place < next.place or (place == next.place and next.is_partway)
    }
}
