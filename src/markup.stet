// Splits a guide into the pieces that may be printed and the spoiler marks that lie between them.
import ./book { Book, Point, is_point }
import ./characters
import ./fences { Step }
import ./line_reader { Line, LineReader, Token }
import ./lookup
import ./mistakes { Mistake, Problem }
import ./pieces {
  Piece, are_lines, are_pieces_in_book, can_follow, comes_before, do_characters_lead,
}

// Each mark lies just before the piece whose index is `at`.
pub type Mark = open(Opening) | close(Closing)

// A mark anywhere on a heading's line lies before the heading, since half a title gives a hint.
// In "3. [[spoiler ch 9]]", the label belongs to the passage that follows, so the mark lies before
// that too.
pub data Opening {
  line: Int,
  at: Size,
  point: Point,
  is_on_heading: Bool = false,
  takes_label: Bool = false,
}

// If the mark is in a fenced block, `fence_at` is the index of the block's opening fence.
pub data Closing { line: Int, at: Size, fence_at: Size? = none }

pub data Markup { pieces: List<Piece>, marks: List<Mark> }

pub fn read(book: Book, text: Str) -> Markup {
  claim if succeeds { is_in_book(result, book) }
  claim if succeeds {
    are_lines(result.pieces) and are_labels_wordless(result.marks, result.pieces)
  }

  claim if succeeds { do_characters_lead(result.pieces, result.pieces.size) }

  var marked = Markup { pieces: [], marks: [] }, fence_at: Size? = none, reader = LineReader()
  for index, source in line_reader.split_lines(text) {
    invariant is_in_book(marked, book)  // Each point was looked up as its mark was read.

    line = index + 1
    Line { tokens, step } = reader.read(book, source) catch e {
      fail match e {
        Problem(problem) => Mistake { line, cause: :markup(problem) }
        lookup.Problem(problem) => Mistake { line, cause: :point(problem) }
      }
    }

    marked.add_line(line, tokens, step, edit fence_at)
  }

  characters.check(marked.pieces, marked.marks)
  marked
}

// `fence_at` is the index of the fence that opened the current block, for the closing marks in it.
fn Markup.add_line(edit self, line: Int, tokens: [Token], step: Step, edit fence_at: Size?) {
  proved require are_lines(@pieces), are_labels_wordless(@marks, @pieces)
  proved require line_reader.is_line(tokens), every piece in @pieces { piece.line < line }
  claim are_lines(@pieces) and are_labels_wordless(@marks, @pieces)
  claim every piece in @pieces { piece.line <= line }
  claim every book: Book {
    if is_in_book(old self, book) and line_reader.are_tokens_in_book(tokens, book) {
      is_in_book(self, book)
    }
  }

  line_start = @pieces.size
  is_on_heading = tokens.any(token => token is :part(:heading(_)))
  is_bare_label = not step.is_fence and not line_reader.has_content(tokens)

  // A block begins or ends where the line's text does, after any marks that come before that.
  text_start = tokens.find_where(token => token is :part(part) and part is not :indent(_))

  // A heading counts as content, so a mark can't be moved for both reasons.
  prove not (is_on_heading and is_bare_label)
  var takes_label = false
  for done, token in tokens {
    invariant are_lines(@pieces) and are_labels_wordless(@marks, @pieces)

    invariant if takes_label {
      is_bare_label and @pieces.size > 0 and not @pieces[@pieces.size - 1].part.is_content()
    }

    invariant every piece in @pieces {
      piece.line <= line and every later in done..tokens.size {
        if piece.line == line and tokens[later] is :part(part) { can_follow(piece.part, part) }
      }
    }

    if text_start == done {
      match step {
        :opens => fence_at = @pieces.size
        :closes | :falls_out => fence_at = none
        :stays_outside | :stays_inside => {}
      }
    }

    match token {
      :part(part) => {
        // A new piece disturbs none of those that are there.
        proof a_line_can_grow(@pieces, Piece { line, part }, @marks)
        @pieces.push(Piece { line, part })
        takes_label = is_bare_label
      }
      :open(point) => {
        at = if is_on_heading {
          line_start
        } else if takes_label {
          @pieces.size - 1
        } else {
          @pieces.size
        }

        @marks.push(:open(Opening { line, at, point, is_on_heading, takes_label }))
      }
      :close => {
        @marks.push(:close(Closing { line, at: @pieces.size, fence_at }))
        takes_label = false
      }
    }
  }
}

pub spec fn is_in_book(marked: Markup, book: Book) -> Bool {
  are_marks_in_book(marked.marks, book) and are_pieces_in_book(marked.pieces, book)
}

spec fn are_marks_in_book(marks: [Mark], book: Book) -> Bool {
  every mark in marks {
    if mark is :open(opening) { is_point(book, opening.point) }
  }
}

pub spec fn are_labels_wordless(marks: [Mark], pieces: [Piece]) -> Bool {
  every mark in marks {
    if mark is :open(opening) and opening.takes_label {
      opening.at < pieces.size and not pieces[opening.at].part.is_content()
    }
  }
}

proof fn a_line_can_grow(pieces: [Piece], next: Piece, marks: [Mark]) {
  require are_lines(pieces), are_labels_wordless(marks, pieces)
  require every piece in pieces { comes_before(piece, next) }
  claim are_lines(pieces + [next]) and are_labels_wordless(marks, pieces + [next])
}
