// A guide, and the one way to get text out of it, which is to trim it for a reader.
import ./book { Book, Point, Reader }
import ./markup { Markup, Mistake, Opening, Piece }
import ./sections

// Hides the pieces in from..to until the reader has passed the point.
pub data Spoiler { point: Point, from: Size, to: Size, unclosed_on_line: Int? = none }

// The pieces are private, so the code that prints a guide never has the hidden ones.
pub type Guide { pieces: List<Piece>, pub readonly spoilers: List<Spoiler> }

pub fn read(book: Book, text: Str) -> Guide {
  var marked = markup.read(book, text)
  sections.assign_roles(edit marked.pieces)
  spoilers = pair_marks(marked) + character_spoilers(marked.pieces)
  date_characters(edit marked.pieces, book, spoilers)
  Guide { pieces: marked.pieces, spoilers }
}

// Each spoiler starts out hiding the rest of its section, and a closing mark shortens the latest
// one that's still open. A mark can't be closed outside its section. If it could, one forgotten
// closing mark might pair the others up wrongly, and show the sections between them.
fn pair_marks(marked: Markup) -> List<Spoiler> {
  section_ends = sections.ends(marked.pieces)
  var spoilers = List<Spoiler>(), open = List<Size>()
  for mark in marked.marks {
    match mark {
      :open(opening) => {
        open.push(spoilers.size)
        to = end_if_unclosed(marked.pieces, section_ends, opening)
        spoilers.push(Spoiler {
          point: opening.point,
          from: opening.at,
          to,
          unclosed_on_line: opening.line,
        })
      }
      :close(line, at) => {
        while open.last() is some(latest) and spoilers[latest].to < at { _ = open.pop() }
        latest = open.pop() else fail Mistake { line, cause: :markup(:nothing_to_close) }
        edit spoiler = spoilers[latest]
        spoiler.to = end_if_closed(marked.pieces, section_ends, spoiler.from, at)
        spoiler.unclosed_on_line = none
      }
    }
  }

  spoilers
}

// A mark just above a heading covers that heading's section as well as the rest of its own.
fn end_if_unclosed(pieces: [Piece], section_ends: [Size], opening: Opening) -> Size {
  own_end = if opening.is_on_heading or opening.at == 0 { 0 } else { section_ends[opening.at - 1] }
  skipped =
    pieces[opening.at..].find_where(piece => piece.part is not :blank) else return pieces.size
  max(own_end, section_ends[opening.at + skipped])
}

// A hidden heading takes its whole section with it, and a hidden character their description.
fn end_if_closed(pieces: [Piece], section_ends: [Size], from: Size, closed_at: Size) -> Size {
  var end = closed_at
  for at in from..closed_at {
    if pieces[at].part is :heading(_) { end = max(end, section_ends[at]) }
    if pieces[at].part is :character(_) { end = max(end, line_end(pieces, at)) }
  }

  end
}

fn line_end(pieces: [Piece], at: Size) -> Size {
  at + (pieces[at..].find_where(piece => piece.line != pieces[at].line) else pieces.size - at)
}

fn character_spoilers(pieces: [Piece]) -> List<Spoiler> {
  var spoilers = List<Spoiler>()
  for at, piece in pieces {
    if piece.part is :character(character) and character.from is some(point) {
      spoilers.push(Spoiler { point, from: at, to: line_end(pieces, at) })
    }
  }

  spoilers
}

// Notes how late each name comes out, since a librarian may write them in any order.
fn date_characters(edit pieces: List<Piece>, book: Book, spoilers: [Spoiler]) {
  for at in 0..pieces.size {
    if edit pieces[at].part is :character(character) {
      for spoiler in spoilers {
        if spoiler.from <= at < spoiler.to {
          character.chapters_needed =
            max(character.chapters_needed, book.chapter_of(spoiler.point) + 1)
        }
      }
    }
  }
}

// A mark that's never closed, and the line of the heading that ends it, unless the guide ends
// first.
pub data Unclosed { line: Int, ended_on_line: Int? }

pub fn Guide.unclosed_marks(self) -> List<Unclosed> {
  @spoilers.filter_map(spoiler => Unclosed {
    line: try spoiler.unclosed_on_line,
    ended_on_line: @pieces.get(spoiler.to)?.line,
  })
}

// Returns the pieces that are safe for this reader, in order.
pub fn Guide.trim(self, book: Book, reader: Reader) -> List<Piece> {
  hiding = @spoilers.filter(spoiler => not book.has_passed(reader, spoiler.point))
  is_hidden = coverage(hiding, @pieces.size)
  var safe = List<Piece>()
  for at, piece in @pieces {
    if not is_hidden[at] { safe.push(piece) }
  }

  safe
}

// Says for each piece whether it's in any of the spoilers, in time that doesn't grow with nesting.
fn coverage(spoilers: [Spoiler], piece_count: Size) -> List<Bool> {
  var furthest_end = List.filled(piece_count, 0)
  for spoiler in spoilers {
    if spoiler.from < piece_count {
      furthest_end[spoiler.from] = max(furthest_end[spoiler.from], spoiler.to)
    }
  }

  var covered = List<Bool>(), covered_until = 0
  for at in 0..piece_count {
    covered_until = max(covered_until, furthest_end[at])
    covered.push(at < covered_until)
  }

  covered
}
