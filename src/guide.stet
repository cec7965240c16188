// A guide, and the one way to get text out of it, which is to trim it for a reader.
import ./book { Book, Point, Reader, is_behind, is_no_further, is_point, is_reader }
import ./markup { Closing, Markup, Mistake, Opening, Piece }
import ./sections

// Hides the pieces in from..to until the reader has passed the point.
pub data Spoiler {
  point: Point,
  from: Size,
  to: Size,
  unclosed_on_line: Int? = none,  // none for a mark on a heading too, which needs no closing
}

// The pieces are private, so the code that prints a guide never has the hidden ones.
pub type Guide { pieces: List<Piece>, pub readonly spoilers: List<Spoiler> }

pub fn read(book: Book, text: Str) -> Guide {
  claim if succeeds { are_in_book(result.spoilers, book) }

  var marked = markup.read(book, text)
  paired = pair_marks(marked)
  of_characters = character_spoilers(marked.pieces)

  // Both kinds of spoiler take their points from the markup, which has looked them up.
  prove are_in_book(paired, book) and are_in_book(of_characters, book)
  spoilers = paired + of_characters
  keep_answers_as_text(edit marked.pieces, paired)
  sections.assign_roles(edit marked.pieces)
  date_characters(edit marked.pieces, book, spoilers)
  Guide { pieces: marked.pieces, spoilers }
}

// Each spoiler starts out hiding the rest of its section, and a closing mark shortens the latest
// one that's still open. A mark can't be closed outside its section. If it could, one forgotten
// closing mark might pair the others up wrongly, and show the sections between them.
fn pair_marks(marked: Markup) -> List<Spoiler> {
  claim if succeeds {
    every spoiler in result {
      any mark in marked.marks { mark is :open(opening) and opening.point == spoiler.point }
    }
  }

  section_ends = sections.ends(marked.pieces)
  var spoilers = List<Spoiler>(), open = List<Size>()
  for mark in marked.marks {
    match mark {
      :open(opening) => {
        open.push(spoilers.size)
        to = end_if_unclosed(marked.pieces, section_ends, opening)
        spoilers.push(Spoiler {
          point: opening.point,
          from: opening.at,
          to,
          unclosed_on_line: if opening.is_on_heading { none } else { opening.line },
        })
      }
      :close(Closing { line, at, fence_at }) => {
        while open.last() is some(latest) and spoilers[latest].to < at { _ = open.pop() }
        latest = open.pop() else fail Mistake { line, cause: :markup(:nothing_to_close) }
        edit spoiler = spoilers[latest]
        if fence_at is some(fence) and spoiler.from <= fence {
          fail Mistake { line, cause: :markup(:closed_in_block) }
        }

        spoiler.to = end_if_closed(marked.pieces, section_ends, spoiler.from, at)
        spoiler.unclosed_on_line = none
      }
    }
  }

  spoilers
}

// A mark just above a heading covers that heading's section as well as the rest of its own.
fn end_if_unclosed(pieces: [Piece], section_ends: [Size], opening: Opening) -> Size {
  own_end = if opening.is_on_heading or opening.at == 0 { 0 } else { section_ends[opening.at - 1] }
  written_at = if opening.takes_label { opening.at + 1 } else { opening.at }
  for at in written_at..pieces.size {
    if not pieces[at].part.is_space() { return max(own_end, section_ends[at]) }
  }

  pieces.size
}

// A hidden heading takes its whole section with it, and a hidden character their description.
fn end_if_closed(pieces: [Piece], section_ends: [Size], from: Size, closed_at: Size) -> Size {
  var end = closed_at
  for at in from..closed_at {
    if pieces[at].part is :heading(_) { end = max(end, section_ends[at]) }
    if pieces[at].part is :character(_) { end = max(end, line_end(pieces, at)) }
  }

  end
}

fn line_end(pieces: [Piece], at: Size) -> Size {
  at + (pieces[at..].find_where(piece => piece.line != pieces[at].line) else pieces.size - at)
}

fn character_spoilers(pieces: [Piece]) -> List<Spoiler> {
  claim every spoiler in result {
    any piece in pieces {
      piece.part is :character(character) and character.from == spoiler.point
    }
  }

  var spoilers = List<Spoiler>()
  for at, piece in pieces {
    if piece.part is :character(character) and character.from is some(point) {
      spoilers.push(Spoiler { point, from: at, to: line_end(pieces, at) })
    }
  }

  spoilers
}

// A passage such as "1984." or "K." looks like a label. But in a section with no words it's what
// the heading introduces, and as an ornament it would leave the heading to be printed without it.
// Among characters, it would never be printed at all.
fn keep_answers_as_text(edit pieces: List<Piece>, spoilers: [Spoiler]) {
  bodies = sections.find_bodies(pieces)
  for spoiler in spoilers {
    for at in spoiler.from..spoiler.to {
      if bodies[at] is :words { break }
      :ornament(text) = pieces[at].part else continue
      if bodies[at] is :nothing or markup.has_letter_or_digit(text) {
        pieces[at].part = :text(text)
      }
    }
  }
}

// Notes how late each name comes out, since a librarian may write them in any order.
fn date_characters(edit pieces: List<Piece>, book: Book, spoilers: [Spoiler]) {
  for at in 0..pieces.size {
    if edit pieces[at].part is :character(character) {
      for spoiler in spoilers {
        if spoiler.from <= at < spoiler.to {
          character.chapters_needed =
            max(character.chapters_needed, book.chapter_of(spoiler.point) + 1)
        }
      }
    }
  }
}

// A mark that's never closed, and the line of the heading that ends it, unless the guide ends
// first.
pub data Unclosed { line: Int, ended_on_line: Int? }

pub fn Guide.unclosed_marks(self) -> List<Unclosed> {
  @spoilers.filter_map(spoiler => Unclosed {
    line: try spoiler.unclosed_on_line,
    ended_on_line: @pieces.get(spoiler.to)?.line,
  })
}

// Returns the pieces that are safe for this reader, in order.
pub fn Guide.trim(self, book: Book, reader: Reader) -> List<Piece> {
  proved require is_reader(book, reader), are_in_book(@spoilers, book)
  claim result == safe_pieces(self, book, reader, @pieces.size)

  hiding = @spoilers.filter(spoiler => not book.has_passed(reader, spoiler.point))
  is_hidden = coverage(hiding, @pieces.size)
  var safe = List<Piece>()
  for at, piece in @pieces {
    if not is_hidden[at] { safe.push(piece) }
  }

  safe
}

pub proof fn a_safe_piece_stays_safe(
  spoilers: [Spoiler],
  book: Book,
  earlier: Reader,
  later: Reader,
  at: Int,
) {
  require is_reader(book, earlier), is_reader(book, later), is_no_further(book, earlier, later)
  require are_in_book(spoilers, book)
  claim if is_safe(spoilers, book, earlier, at) { is_safe(spoilers, book, later, at) }
}

// Says for each piece whether it's in any of the spoilers, in time that doesn't grow with nesting.
fn coverage(spoilers: [Spoiler], piece_count: Size) -> List<Bool> {
  claim result.size == piece_count
  claim every at in 0..piece_count {
    result[at] == any spoiler in spoilers { spoiler.from <= at < spoiler.to }
  }

  var furthest_end = List.filled(piece_count, 0)
  for done, spoiler in spoilers {
    invariant every each in spoilers[..done] {
      if each.from < piece_count { each.to <= furthest_end[each.from] }
    }

    invariant every from, end in furthest_end {
      end == 0 or any each in spoilers { each.from == from and each.to == end }
    }

    if spoiler.from < piece_count {
      furthest_end[spoiler.from] = max(furthest_end[spoiler.from], spoiler.to)
    }
  }

  var covered = List<Bool>(), covered_until = 0
  for at in 0..piece_count {
    invariant every each in spoilers {
      if each.from < at { each.to <= covered_until }
    }

    invariant covered_until == 0
      or any each in spoilers { each.from < at and each.to == covered_until }

    covered_until = max(covered_until, furthest_end[at])
    covered.push(at < covered_until)
  }

  covered
}

pub spec fn are_in_book(spoilers: [Spoiler], book: Book) -> Bool {
  every spoiler in spoilers { is_point(book, spoiler.point) }
}

// A piece is safe if the reader has passed the point of every spoiler that it's in.
spec fn is_safe(spoilers: [Spoiler], book: Book, reader: Reader, at: Int) -> Bool {
  every spoiler in spoilers {
    if spoiler.from <= at < spoiler.to { is_behind(book, reader, spoiler.point) }
  }
}

// The safe ones among the guide's first `count` pieces.
spec fn safe_pieces(whole: Guide, book: Book, reader: Reader, count: Int) -> [Piece] {
  if count <= 0 or count > whole.pieces.size { return [] }
  earlier = safe_pieces(whole, book, reader, count - 1)
  if is_safe(whole.spoilers, book, reader, count - 1) {
    earlier + [whole.pieces[count - 1]]
  } else {
    earlier
  }
}
