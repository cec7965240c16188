// Where a guide's sections end. A section runs from its heading to the next heading of the same or
// a higher rank, so it includes its subsections. Text before the first heading is a section too.
import ./pieces { Heading, Level, Piece, Role, deepest_level, say_the_same }

// Returns, for each piece, the index at which the innermost section that holds it ends.
pub fn ends(pieces: [Piece]) -> List<Size> {
  claim are_ends(result, pieces)

  var found = List<Size>(), end = next_heading(pieces, 0, deepest_level)
  for at, piece in pieces {
    invariant is_next_heading(pieces, at, level_at(pieces, at - 1), end)

    if piece.part is :heading(heading) { end = next_heading(pieces, at + 1, heading.level) }
    found.push(end)
  }

  found
}

// Returns the index of the first heading of this level or a higher rank, or else the guide's end.
fn next_heading(pieces: [Piece], from: Size, level: Level) -> Size {
  claim if from <= pieces.size { is_next_heading(pieces, from, level, result) }

  for at in from..pieces.size {
    if pieces[at].part is :heading(other) and other.level <= level { return at }
  }

  pieces.size
}

pub fn assign_roles(edit pieces: List<Piece>) {
  claim say_the_same(old pieces, pieces)

  for at in 0..pieces.size {
    :heading(Heading { level, .. }) = pieces[at].part else continue
    pieces[at].part = :heading(Heading { level, role: role_of(pieces, at, level) })
  }
}

fn role_of(pieces: [Piece], at: Size, level: Level) -> Role {
  if level == 1 and pieces[..at].all(piece => piece.part is :blank) { return :opens_guide }

  if has_body(pieces, at, level) { :introduces } else { :has_no_body }
}

fn has_body(pieces: [Piece], at: Size, level: Level) -> Bool {
  section = pieces[at..next_heading(pieces, at + 1, level)]
  section.any(piece => piece.line > pieces[at].line and piece.part.is_content())
}

// What's under a heading. Characters move to the list, so they leave no words there.
pub type Body = nothing | characters | words

// Says for each piece what its section holds. Whatever isn't below a heading counts as among words.
pub fn find_bodies(pieces: [Piece]) -> List<Body> {
  var found = List<Body>(), heading_line = 0, body = Body.words
  for at, piece in pieces {
    if piece.part is :heading(heading) {
      (heading_line, body) = (piece.line, body_of(pieces, at, heading.level))
    }

    found.push(if piece.line == heading_line { :words } else { body })
  }

  found
}

fn body_of(pieces: [Piece], heading_at: Size, level: Level) -> Body {
  if not has_body(pieces, heading_at, level) { return :nothing }

  var skipped_line = 0
  for at in heading_at..next_heading(pieces, heading_at + 1, level) {
    Piece { line, part } = pieces[at]
    if part is :heading(heading) and not has_body(pieces, at, heading.level) { return :words }
    if part is :heading(_) | :character(_) { skipped_line = line }
    if part.is_content() and line != skipped_line { return :words }
  }

  :characters
}

// Whether the innermost section that holds the piece `at` runs on as far as the piece `later`.
pub spec fn runs_to(pieces: [Piece], at: Int, later: Int) -> Bool {
  every between in at + 1..later + 1 { not ends_section(pieces, between, level_at(pieces, at)) }
}

pub spec fn are_ends(found: [Size], pieces: [Piece]) -> Bool {
  found.size == pieces.size and every at in 0..pieces.size {
    at < found[at] <= pieces.size
      and every later in 0..pieces.size { (later < found[at]) == runs_to(pieces, at, later) }
  }
}

// The level of the last heading at or before this piece.
spec fn level_at(pieces: [Piece], at: Int) -> Int {
  if at < 0 or at >= pieces.size { return deepest_level }
  if pieces[at].part is :heading(heading) { heading.level } else { level_at(pieces, at - 1) }
}

spec fn ends_section(pieces: [Piece], at: Int, level: Int) -> Bool {
  0 <= at < pieces.size and pieces[at].part is :heading(heading) and heading.level <= level
}

spec fn is_next_heading(pieces: [Piece], from: Int, level: Int, end: Int) -> Bool {
  from <= end <= pieces.size
    and (end == pieces.size or ends_section(pieces, end, level))
    and every at in from..end { not ends_section(pieces, at, level) }
}
