// Translates references into the readers' editions.
import ./book { Book, Edition, Place, Start }
import ./notation

// A chapter, or the places from `first` to `last` in one edition, which may be just one.
pub type Reference = chapter(Size) | places(edition: Size, first: Place, last: Place)

// Returns text such as "p. 57" or "chapter 3 (p. 31)", or for several editions,
// "chapter 3 (p. 31 in paperback / 1:00:00 in audio)".
pub fn describe(book: Book, reference: Reference, editions: [Size]) -> Text {
  require every edition in editions { edition < book.editions.size }
  claim if list_places(book, reference, editions) returns places {
    match reference {
      :chapter(chapter) =>
        result == notation.chapter_text(book.chapters[chapter]) + " (" + places + ")"
      :places(_, _, _) => result == places
    }
  }

  places = list_places(book, reference, editions)
  match reference {
    :chapter(chapter) => "{notation.chapter_text(book.chapters[chapter])} ({places})"
    :places(_, _, _) => places
  }
}

fn list_places(book: Book, reference: Reference, editions: [Size]) -> Text {
  require every edition in editions { edition < book.editions.size }
  claim if editions is [only] { result == locate(book, reference, only) }

  if editions is [only] { return locate(book, reference, only) }
  editions
    .map(edition => "{locate(book, reference, edition)} in {book.editions[edition].name}")
    .join(" / ")
}

// Returns text such as "p. 57", "about pp. 84–86" or "about 1:02:03". For a chapter, it's the
// start.
fn locate(book: Book, reference: Reference, edition: Size) -> Text {
  require edition < book.editions.size
  spec unit = book.editions[edition].unit
  claim if reference is :chapter(chapter) {
    result == notation.place_text(unit, book.editions[edition].starts[chapter].place)
  }

  claim if reference is :places(written_in, first, last) {
    range = notation.range_text(
      unit,
      own_place(book, written_in, first, edition),
      own_place(book, written_in, last, edition),
    )
    is_exact =
      written_in == edition or (first == last and is_chapter_top(book.editions[written_in], first))
    if is_exact { result == range } else { result == "about " + range }
  }

  own = book.editions[edition]
  match reference {
    :chapter(chapter) => notation.place_text(own.unit, own.starts[chapter].place)
    :places(written_in, first, last) => {
      own_first = own_place(book, written_in, first, edition)
      range = notation.range_text(own.unit, own_first, own_place(book, written_in, last, edition))
      other = book.editions[written_in]
      is_top = first == last and other.starts[other.chapter_at(first)] == Start { place: first }
      if written_in == edition or is_top { range } else { "about {range}" }
    }
  }
}

// Returns where a reader of `edition` should look for a place in the edition `written_in`.
pub fn own_place(book: Book, written_in: Size, place: Place, edition: Size) -> Place {
  require written_in < book.editions.size, edition < book.editions.size
  claim if written_in == edition { result == place }

  // The reader finds the chapter that the librarian meant there, in the reader's own edition.
  claim every chapter in 0..book.chapters.size {
    if is_last_chapter_on(book.editions[written_in], chapter, place) {
      has_some_of(book.editions[edition], chapter, result)
        and if place == book.editions[written_in].starts[chapter].place {
          result == book.editions[edition].starts[chapter].place
        }
    }
  }

  if written_in == edition { return place }
  translate(book.editions[written_in], book.editions[edition], place)
}

// Returns the place that's as far through the same chapter of the other edition, rounded back.
pub fn translate(from: Edition, to: Edition, place: Place) -> Place {
  require from.starts.size == to.starts.size, from.starts[0].place <= place <= from.last

  // The answer has some of the same chapter on it, and a chapter's start goes to its start.
  claim every chapter in 0..from.starts.size {
    if is_last_chapter_on(from, chapter, place) {
      has_some_of(to, chapter, result)
        and if place == from.starts[chapter].place { result == to.starts[chapter].place }
    }
  }

  chapter = from.chapter_at(place)
  into_chapter = place - from.starts[chapter].place
  to.starts[chapter].place + into_chapter * length(to, chapter) / length(from, chapter)
}

// Returns how many pages or seconds have some of the chapter in them.
fn length(edition: Edition, chapter: Size) -> Int {
  last = match edition.starts.get(chapter + 1) {
    some(next) => if next.is_partway { next.place } else { next.place - 1 }
    none => edition.last
  }

  last - edition.starts[chapter].place + 1
}

// Whether a chapter starts at the top of this place, and no other starts further down it.
pub spec fn is_chapter_top(edition: Edition, place: Int) -> Bool {
  (any start in edition.starts { start.place == place }) and every start in edition.starts {
    if start.place == place { not start.is_partway }
  }
}

spec fn is_last_chapter_on(edition: Edition, chapter: Int, place: Int) -> Bool {
  has_some_of(edition, chapter, place) and not has_some_of(edition, chapter + 1, place)
}

spec fn has_some_of(edition: Edition, chapter: Int, place: Int) -> Bool {
  edition.starts.get(chapter) is some(start)
    and start.place <= place <= edition.last
    and if edition.starts.get(chapter + 1) is some(next) {
      place < next.place or (place == next.place and next.is_partway)
    }
}
