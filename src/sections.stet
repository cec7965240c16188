// Where a guide's sections end. A section runs from its heading to the next heading of the same or
// a higher rank, so it includes its subsections. Text before the first heading is a section too.
import ./markup { Level, Piece, deepest_level }

// Returns, for each piece, the index at which the innermost section that holds it ends.
pub fn ends(pieces: [Piece]) -> List<Size> {
  var found = List<Size>(), end = next_heading(pieces, 0, deepest_level)
  for at, piece in pieces {
    if piece.part is :heading(level) { end = next_heading(pieces, at + 1, level) }
    found.push(end)
  }

  found
}

// Returns the index of the first heading of this level or a higher rank, or else the guide's end.
fn next_heading(pieces: [Piece], from: Size, level: Level) -> Size {
  for at in from..pieces.size {
    if pieces[at].part is :heading(other) and other <= level { return at }
  }

  pieces.size
}
