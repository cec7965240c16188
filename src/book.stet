// A book's editions, and the rule for whether a reader has passed a point in it.
//
// Chapter starts are the only points that two editions are known to share. A page, a second of
// audio and a chapter are all stretches of the story, so a reader is taken to be at the beginning
// of their stretch, and a secret to be at the end of its own.

// A page number, or a number of seconds into a recording.
pub type Place = Int where 0 <= it <= 999_999_999

pub type Unit = pages | seconds

// Where a chapter starts. If it starts partway down a page, the one before it ends on that page.
pub data Start { place: Place, is_partway: Bool = false }

pub fn Start.is_before(self, next: Start) -> Bool {
  @place < next.place or (@place == next.place and next.is_partway)
}

// `last` is the last page, or the running time.
pub data Edition { name: Text, unit: Unit, starts: List<Start>, last: Place }
  where starts.size > 0 and are_in_order(starts, last)

fn are_in_order(starts: [Start], last: Place) -> Bool {
  every later in 0..starts.size {
    starts[later].place <= last
      and every earlier in 0..later { starts[earlier].is_before(starts[later]) }
  }
}

// Chapters and editions are identified by their positions in these lists.
pub data Book { chapters: List<Text>, editions: List<Edition> }
  where editions.size > 0 and every edition in editions { edition.starts.size == chapters.size }

// A point that a librarian marks: a whole chapter, or a place in one edition.
pub type Point = chapter(Size) | place(edition: Size, place: Place)

pub type Position = chapter(Size) | place(Place) | end
pub data Reader { edition: Size, position: Position }

// Returns the last chapter that starts at or before this place. Front matter counts as the first.
pub fn Edition.chapter_at(self, place: Place) -> Size {
  claim result < @starts.size
  claim every later in 1..@starts.size { (later <= result) == (@starts[later].place <= place) }

  @starts.find_last_where(start => start.place <= place) else 0
}

// Returns the last chapter in which the secret at this point may come out.
pub fn Book.chapter_of(self, point: Point) -> Size {
  match point {
    :chapter(chapter) => chapter
    :place(edition, place) => @editions[edition].chapter_at(place)
  }
}

// Compares two points in one chapter. A whole chapter stands for its end, and places in different
// editions have no order.
pub fn Point.is_later_in_chapter(self, other: Point) -> Bool {
  :place(other_edition, other_place) = other else return false
  match self {
    :chapter(_) => true
    :place(edition, place) => edition == other_edition and place > other_place
  }
}

// Returns how many chapters the reader has finished.
pub fn Book.chapters_read(self, reader: Reader) -> Size {
  claim if is_reader(self, reader) {
    result <= @chapters.size and (result == @chapters.size) == (reader.position is :end)
  }

  claim every chapter in 0..@chapters.size {
    if is_reader(self, reader) {
      (chapter < result) == is_behind(self, reader, :chapter(chapter))
    }
  }

  count: Size = match reader.position {
    :chapter(chapter) => chapter
    :place(place) => @editions[reader.edition].starts.find_last_where(
      start => start.place < place or (start.place == place and not start.is_partway)
    ) else 0
    :end => @chapters.size
  }

  prove if is_reader(self, reader) and count > 0 { has_begun(self, reader, count) }
  count
}

// Whether the table shows that the reader has read all of this point.
pub fn Book.has_passed(self, reader: Reader, point: Point) -> Bool {
  claim if is_reader(self, reader) and is_point(self, point) {
    result == is_behind(self, reader, point)
  }

  if point is :place(edition, marked) and edition == reader.edition {
    if reader.position is :place(place) { return marked < place }
  }

  @chapter_of(point) < @chapters_read(reader)
}

// A point is behind a reader who has finished, is on a later page of the same edition, or has begun
// a chapter that comes wholly after it.
pub spec fn is_behind(book: Book, reader: Reader, point: Point) -> Bool {
  reader.position is :end
    or is_on_earlier_page(reader, point)
    or any chapter in 1..book.chapters.size {
      ends_before(book, point, chapter) and has_begun(book, reader, chapter)
    }
}

pub spec fn is_reader(book: Book, reader: Reader) -> Bool {
  reader.edition < book.editions.size
    and if reader.position is :chapter(chapter) { chapter < book.chapters.size }
}

// A guide can't mark the front matter, since it's in no chapter.
pub spec fn is_point(book: Book, point: Point) -> Bool {
  match point {
    :chapter(chapter) => chapter < book.chapters.size
    :place(edition, place) => start_of(book, edition, 0) is some(first) and first.place <= place
  }
}

spec fn is_on_earlier_page(reader: Reader, point: Point) -> Bool {
  point is :place(edition, marked)
    and edition == reader.edition
    and reader.position is :place(place)
    and marked < place
}

// Whether all of the point lies before the first word of the chapter.
spec fn ends_before(book: Book, point: Point, chapter: Int) -> Bool {
  match point {
    :chapter(marked) => marked < chapter
    :place(edition, place) =>
      start_of(book, edition, chapter) is some(start) and place < start.place
  }
}

// Whether the reader has read every word before the chapter.
spec fn has_begun(book: Book, reader: Reader, chapter: Int) -> Bool {
  match reader.position {
    :chapter(current) => chapter <= current
    :place(place) => start_of(book, reader.edition, chapter) is some(start)
      and place >= start.place + if start.is_partway { 1 } else { 0 }
    :end => true
  }
}

spec fn start_of(book: Book, edition: Int, chapter: Int) -> Start? {
  (try book.editions.get(edition)).starts.get(chapter)
}

// Whether `later` is sure to be at least as far into the same edition as `earlier`.
pub spec fn is_no_further(book: Book, earlier: Reader, later: Reader) -> Bool {
  earlier.edition == later.edition and match earlier.position {
    :chapter(chapter) => has_begun(book, later, chapter)
    :place(place) => match later.position {
      :chapter(chapter) =>
        start_of(book, later.edition, chapter) is some(start) and place <= start.place
      :place(further) => place <= further
      :end => true
    }
    :end => later.position is :end
  }
}

pub proof fn a_passed_point_stays_passed(book: Book, earlier: Reader, later: Reader, point: Point) {
  require is_reader(book, earlier), is_reader(book, later), is_point(book, point)
  require is_no_further(book, earlier, later)
  claim if is_behind(book, earlier, point) { is_behind(book, later, point) }
}
