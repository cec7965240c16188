// Says which pieces of a trimmed guide belong in the handout's text, and proves that they still do
// when more of the guide is kept.
import ./pieces { Piece }

// A piece is printed if its line is something to read, or is a heading with such a line under it.
pub spec fn is_in_text(piece: Piece, kept: [Piece]) -> Bool {
  any below in kept {
    is_reading(below, kept)
      and (below.line == piece.line or any heading in kept {
        heading.line == piece.line and is_under(below, heading, kept)
      })
  }
}

// Words are something to read, unless they're in a heading or a description. So is a heading that
// doesn't just introduce what follows.
pub spec fn is_reading(piece: Piece, kept: [Piece]) -> Bool {
  if piece.part is :heading(heading) { return heading.role is not :introduces }
  piece.part.is_content() and every other in kept {
    if other.line == piece.line { other.part is not :heading(_) | :character(_) }
  }
}

pub spec fn is_under(below: Piece, heading: Piece, kept: [Piece]) -> Bool {
  heading.part is :heading(_) and heading.line <= below.line and every other in kept {
    if heading.line < other.line <= below.line { not ranks_with(other, heading) }
  }
}

// Whether both are headings, and the first is of the same or a higher rank.
pub spec fn ranks_with(piece: Piece, heading: Piece) -> Bool {
  piece.part is :heading(one) and heading.part is :heading(other) and one.level <= other.level
}

// Whether `more` has all of `few`, and puts none of it under a new heading or in a description.
pub spec fn grows_into(few: [Piece], more: [Piece]) -> Bool {
  every piece in few {
    more.has(piece) and every other in more { leaves_in_place(other, piece, few) }
  }
}

pub spec fn leaves_in_place(other: Piece, piece: Piece, few: [Piece]) -> Bool {
  match other.part {
    :heading(_) if other.line <= piece.line => any heading in few {
      other.line <= heading.line <= piece.line and ranks_with(heading, other)
    }
    :character(_) if other.line == piece.line and piece.part.is_content() => few.has(other)
    else => true
  }
}

pub proof fn text_stays_as_a_guide_grows(few: [Piece], more: [Piece]) {
  require grows_into(few, more)
  claim every piece in few {
    if is_in_text(piece, few) { is_in_text(piece, more) }
  }

  prove every piece in few {
    if is_reading(piece, few) { is_reading(piece, more) }
  }

  prove every below in few {
    every heading in few {
      if is_under(below, heading, few) { is_under(below, heading, more) }
    }
  }
}
