// A guide, and the one way to get text out of it, which is to trim it for a reader.
import ./book { Book, Point, Reader }
import ./markup { Markup, Mistake, Piece }

// Hides the pieces in from..to until the reader has passed the point.
pub data Spoiler { point: Point, from: Size, to: Size }

// The pieces are private, so the code that prints a guide never has the hidden ones.
pub type Guide { pieces: List<Piece>, pub readonly spoilers: List<Spoiler> }

pub fn read(book: Book, text: Str) -> Guide {
  marked = markup.read(book, text)
  spoilers = pair_marks(marked)
  Guide { pieces: marked.pieces, spoilers }
}

// A closing mark closes the latest mark that's still open.
fn pair_marks(marked: Markup) -> List<Spoiler> {
  var spoilers = List<Spoiler>(), open = List<Size>()
  for mark in marked.marks {
    match mark {
      :open(opening) => {
        open.push(spoilers.size)
        spoilers.push(Spoiler { point: opening.point, from: opening.at, to: marked.pieces.size })
      }
      :close(line, at) => {
        latest = open.pop() else fail Mistake { line, cause: :markup(:nothing_to_close) }
        spoilers[latest].to = at
      }
    }
  }

  spoilers
}

// Returns the pieces that are safe for this reader, in order.
pub fn Guide.trim(self, book: Book, reader: Reader) -> List<Piece> {
  hiding = @spoilers.filter(spoiler => not book.has_passed(reader, spoiler.point))
  is_hidden = coverage(hiding, @pieces.size)
  var safe = List<Piece>()
  for at, piece in @pieces {
    if not is_hidden[at] { safe.push(piece) }
  }

  safe
}

// Says for each piece whether it's in any of the spoilers, in time that doesn't grow with nesting.
fn coverage(spoilers: [Spoiler], piece_count: Size) -> List<Bool> {
  var furthest_end = List.filled(piece_count, 0)
  for spoiler in spoilers {
    if spoiler.from < piece_count {
      furthest_end[spoiler.from] = max(furthest_end[spoiler.from], spoiler.to)
    }
  }

  var covered = List<Bool>(), covered_until = 0
  for at in 0..piece_count {
    covered_until = max(covered_until, furthest_end[at])
    covered.push(at < covered_until)
  }

  covered
}
