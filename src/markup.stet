// Splits a guide into the pieces that may be printed and the spoiler marks that lie between them.
import ./book { Book, Point, is_point }
import ./characters
import ./fences { Fence }
import ./line_reader
import ./lookalikes
import ./lookup
import ./mistakes { Mistake, Problem }
import ./pieces {
  Piece, are_lines, are_pieces_in_book, can_follow, comes_before, do_characters_lead,
}

// Each mark lies just before the piece whose index is `at`.
pub type Mark = open(Opening) | close(Closing)

// A mark anywhere on a heading's line lies before the heading, since half a title gives a hint.
// In "3. [[spoiler ch 9]]", the label belongs to the passage that follows, so the mark lies before
// that too.
pub data Opening {
  line: Int,
  at: Size,
  point: Point,
  is_on_heading: Bool = false,
  takes_label: Bool = false,
}

// If the mark is in a fenced block, `fence_at` is the index of the block's opening fence.
pub data Closing { line: Int, at: Size, fence_at: Size? = none }

pub data Markup { pieces: List<Piece>, marks: List<Mark> }

pub fn read(book: Book, text: Str) -> Markup {
  claim if succeeds {
    are_marks_in_book(result.marks, book) and are_pieces_in_book(result.pieces, book)
  }

  claim if succeeds {
    are_lines(result.pieces) and are_labels_wordless(result.marks, result.pieces)
  }

  claim if succeeds { do_characters_lead(result.pieces, result.pieces.size) }

  var pieces = List<Piece>(), marks = List<Mark>(), fence: Fence? = none, fence_at: Size? = none
  var checker = lookalikes.Checker()
  for index, source in line_reader.split_lines(text) {
    invariant every piece in pieces { piece.line <= index }

    // Each point was looked up as its mark was read.
    invariant are_marks_in_book(marks, book) and are_pieces_in_book(pieces, book)

    line = index + 1
    fence_before = copy fence
    tokens = line_reader.read_line_as_seen(book, source, edit fence) catch e {
      fail match e {
        Problem(problem) => Mistake { line, cause: :markup(problem) }
        lookup.Problem(problem) => Mistake { line, cause: :point(problem) }
      }
    }

    is_in_block = fences.holds(fence_before, source)
    checker.check(tokens, is_in_block) catch problem {
      fail Mistake { line, cause: :markup(problem) }
    }

    line_start = pieces.size
    is_on_heading = tokens.any(token => token is :part(:heading(_)))
    is_fence = fence != fence_before and (fence is not none or is_in_block)
    is_bare_label = not is_fence and not line_reader.has_content(tokens)

    // A heading counts as content, so a mark can't be moved for both reasons.
    prove not (is_on_heading and is_bare_label)
    var takes_label = false, changes_block = fence != fence_before
    for done, token in tokens {
      invariant are_lines(pieces) and are_labels_wordless(marks, pieces)
      invariant are_marks_in_book(marks, book) and are_pieces_in_book(pieces, book)  // as above
      invariant if takes_label {
        is_bare_label and pieces.size > 0 and not pieces[pieces.size - 1].part.is_content()
      }

      invariant every piece in pieces {
        piece.line <= line and every later in done..tokens.size {
          if piece.line == line and tokens[later] is :part(part) { can_follow(piece.part, part) }
        }
      }

      match token {
        :part(part) => {
          if changes_block and part is not :indent(_) {
            fence_at = if fence is none { none } else { pieces.size }
            changes_block = false
          }

          // A new piece disturbs none of those that are there.
          proof a_line_can_grow(pieces, Piece { line, part }, marks)
          pieces.push(Piece { line, part })
          takes_label = is_bare_label
        }
        :open(point) => {
          at = if is_on_heading {
            line_start
          } else if takes_label {
            pieces.size - 1
          } else {
            pieces.size
          }

          marks.push(:open(Opening { line, at, point, is_on_heading, takes_label }))
        }
        :close => {
          marks.push(:close(Closing { line, at: pieces.size, fence_at }))
          takes_label = false
        }
      }
    }
  }

  characters.check(pieces, marks)
  Markup { pieces, marks }
}

pub spec fn are_marks_in_book(marks: [Mark], book: Book) -> Bool {
  every mark in marks {
    if mark is :open(opening) { is_point(book, opening.point) }
  }
}

pub spec fn are_labels_wordless(marks: [Mark], pieces: [Piece]) -> Bool {
  every mark in marks {
    if mark is :open(opening) and opening.takes_label {
      opening.at < pieces.size and not pieces[opening.at].part.is_content()
    }
  }
}

proof fn a_line_can_grow(pieces: [Piece], next: Piece, marks: [Mark]) {
  require are_lines(pieces), are_labels_wordless(marks, pieces)
  require every piece in pieces { comes_before(piece, next) }
  claim are_lines(pieces + [next]) and are_labels_wordless(marks, pieces + [next])
}
