// A guide, and the one way to get text out of it, which is to trim it for a reader.
import ./book { Book, Reader, is_behind, is_no_further, is_point, is_reader }
import ./false_headings
import ./labels
import ./markup { Markup }
import ./name_dates
import ./passages { Spoiler, has_mark_on, leave_no_orphans }
import ./pieces { Piece, are_lines, do_characters_lead, say_the_same }
import ./reading { is_in_text, leaves_in_place, ranks_with }
import ./sections

// The pieces are private, so the code that prints a guide never has the hidden ones.
pub type Guide { pieces: List<Piece>, pub readonly spoilers: List<Spoiler> }
  claim are_lines(@pieces) and do_characters_lead(@pieces, @pieces.size)
  claim leave_no_orphans(@spoilers, @pieces)

// If a guide has several mistakes, the order of these steps decides which one is reported.
pub fn read(book: Book, text: Str) -> Guide {
  claim if succeeds { are_in_book(result.spoilers, book) }
  claim if succeeds {
    markup.read(book, text) returns written and is_as_marked(result, written)
  }

  var marked = markup.read(book, text)
  name_dates.check_written_order(book, marked.pieces)
  paired = passages.pair_marks(marked)
  false_headings.check_ends_of_unclosed_marks(text, marked.pieces, paired)
  of_characters = passages.character_spoilers(marked.pieces)

  // Both kinds of spoiler take their points from the markup, which has looked them up.
  prove are_in_book(paired, book) and are_in_book(of_characters, book)
  prove (paired + of_characters)[paired.size..] == of_characters
  proof passages.marks_leave_no_orphans(paired, marked)
  spoilers = paired + of_characters

  spec as_written = marked.pieces
  keep_answers_as_text(edit marked.pieces, paired)
  sections.assign_roles(edit marked.pieces)
  name_dates.assign(book, edit marked.pieces, spoilers)
  name_dates.check_against_from(book, marked.pieces)
  proof passages.notes_make_no_orphans(spoilers, as_written, marked.pieces)
  Guide { pieces: marked.pieces, spoilers }
}

// A passage such as "1984." or "K." looks like a label. But in a section with no words it's what
// the heading introduces, and as an ornament it would leave the heading to be printed without it.
// Among characters, it would never be printed at all.
fn keep_answers_as_text(edit pieces: List<Piece>, spoilers: [Spoiler]) {
  claim say_the_same(old pieces, pieces)

  bodies = sections.find_bodies(pieces)
  for spoiler in spoilers {
    for at in spoiler.from..spoiler.to {
      if bodies[at] is :words { break }
      :ornament(text) = pieces[at].part else continue
      if bodies[at] is :nothing or labels.has_letter_or_digit(text) {
        pieces[at].part = :text(text)
      }
    }
  }
}

// A mark that's never closed, and the line of the heading that ends it, unless the guide ends
// first.
pub data Unclosed { line: Int, ended_on_line: Int? }

pub fn Guide.unclosed_marks(self) -> List<Unclosed> {
  @spoilers.filter_map(spoiler => {
    :unclosed(line) = spoiler.marking else return none
    Unclosed { line, ended_on_line: @pieces.get(spoiler.to)?.line }
  })
}

// Returns the pieces that this reader keeps, in order. Those are the safe ones, which no spoiler
// hides, less the leftovers on emptied lines.
pub fn Guide.trim(self, book: Book, reader: Reader) -> List<Piece> {
  proved require is_reader(book, reader), are_in_book(@spoilers, book)
  claim result == kept_pieces(self, book, reader, @pieces.size)
  claim are_lines(result) and do_characters_lead(result, result.size)

  hiding = @spoilers.filter(spoiler => not book.has_passed(reader, spoiler.point))
  is_hidden = coverage(hiding, @pieces.size)
  emptied = @emptied_lines(book, reader, is_hidden)
  var kept = List<Piece>()
  for at, piece in @pieces {
    is_leftover = emptied.has(piece.line) and piece.part.is_dropped_with_line()
    if not is_hidden[at] and not is_leftover { kept.push(piece) }
  }

  kept
}

// Returns the lines that hidden passages leave with just references, labels and punctuation.
fn Guide.emptied_lines(self, book: Book, reader: Reader, is_hidden: [Bool]) -> Set<Int> {
  proved require is_reader(book, reader), are_in_book(@spoilers, book)
  proved require is_hidden.size == @pieces.size,
    every at in 0..@pieces.size { is_hidden[at] != is_safe(@spoilers, book, reader, at) }
  claim every line: Int { result.has(line) == is_emptied(self, book, reader, line) }

  next_shown = find_next_shown(@pieces, is_hidden)
  var waiting = Set<Int>(), wanted = Set<Int>()
  for done, spoiler in @spoilers {
    invariant every line: Int {
      waiting.has(line) == any each in @spoilers[..done] {
        has_mark_on(each, line) and not is_behind(book, reader, each.point)
      }
    }

    invariant every line: Int {
      wanted.has(line) == any each in @spoilers[..done] {
        has_mark_on(each, line) and has_shown(@pieces, is_hidden, each.from, each.to)
      }
    }

    if not book.has_passed(reader, spoiler.point) { spoiler.add_mark_lines(edit waiting) }
    if next_shown.get(spoiler.from) is some(next) and next < min(spoiler.to, @pieces.size) {
      spoiler.add_mark_lines(edit wanted)
    }
  }

  spec of_passages = wanted
  for at, piece in @pieces {
    invariant every line: Int {
      wanted.has(line)
        == (of_passages.has(line) or any done in 0..at {
          @pieces[done].line == line
            and not is_hidden[done]
            and @pieces[done].part.brings_out_line()
        })
    }

    if not is_hidden[at] and piece.part.brings_out_line() { wanted.add(piece.line) }
  }

  waiting.difference(wanted)
}

// Returns, for each piece, the first from there on that's neither hidden nor space, or else the
// guide's end.
fn find_next_shown(pieces: [Piece], is_hidden: [Bool]) -> List<Size> {
  require is_hidden.size == pieces.size
  claim result.size == pieces.size
  claim every at, next in result { is_next_shown(pieces, is_hidden, at, next) }

  var found: List<Size> = List.filled(pieces.size, 0), next = pieces.size
  for at in reverse 0..pieces.size {
    invariant is_next_shown(pieces, is_hidden, at, next)

    if not is_hidden[at] and not pieces[at].part.is_space() { next = at }
    found[at] = next
  }

  found
}

// The line may be a question with its references, or a character with their description.
pub proof fn a_line_goes_with_its_passages(
  whole: Guide,
  book: Book,
  reader: Reader,
  passage: Spoiler,
  line: Int,
) {
  require is_reader(book, reader), are_in_book(whole.spoilers, book), whole.spoilers.has(passage)
  require has_mark_on(passage, line)

  spec pieces = whole.pieces
  spec kept = kept_pieces(whole, book, reader, pieces.size)
  spec are_all_hidden = every spoiler in whole.spoilers {
    if has_mark_on(spoiler, line) { not is_behind(book, reader, spoiler.point) }
  }

  spec has_no_other_words = every at, piece in pieces {
    if piece.line == line and is_safe(whole.spoilers, book, reader, at) {
      piece.part is :character(_) | :reference(_) | :filler(_) | :indent(_)
        or (piece.part is :text(_) and not piece.part.brings_out_line())
    }
  }

  // Nothing is left of the question or the description, and nothing that could keep a heading.
  claim if are_all_hidden and has_no_other_words {
    every piece in kept {
      if piece.line == line {
        (piece.part is :character(_) | :indent(_) or piece.part.is_space())
          and not reading.is_reading(piece, kept)
      }
    }
  }

  // A character stays, whatever becomes of their description.
  claim every at, piece in pieces {
    if piece.part is :character(_) and is_safe(whole.spoilers, book, reader, at) { kept.has(piece) }
  }

  // Any word of the passage brings out all of the line that no other mark hides.
  claim every word, piece in pieces {
    every other in 0..pieces.size {
      if passage.from <= word < passage.to
          and piece.part is :text(_)
          and is_safe(whole.spoilers, book, reader, word)
          and pieces[other].line == line
          and is_safe(whole.spoilers, book, reader, other) {
        kept.has(pieces[other])
      }
    }
  }
}

pub proof fn a_finished_reader_loses_nothing(whole: Guide, book: Book, reader: Reader) {
  require reader.position is :end
  claim every piece in whole.pieces {
    kept_pieces(whole, book, reader, whole.pieces.size).has(piece)
  }
}

// Reading further takes nothing out of the text: no passage, and no heading.
pub proof fn a_printed_piece_stays_printed(
  whole: Guide,
  book: Book,
  earlier: Reader,
  later: Reader,
) {
  require is_reader(book, earlier), is_reader(book, later), is_no_further(book, earlier, later)
  require are_in_book(whole.spoilers, book)
  claim gets_no_more(whole, book, earlier, later)

  passing_more_takes_nothing_away(whole, book, earlier, later)
}

// The two readers needn't have the same edition.
pub proof fn passing_more_takes_nothing_away(
  whole: Guide,
  book: Book,
  earlier: Reader,
  later: Reader,
) {
  require every spoiler in whole.spoilers {
    if is_behind(book, earlier, spoiler.point) { is_behind(book, later, spoiler.point) }
  }

  claim gets_no_more(whole, book, earlier, later)

  spec few = kept_pieces(whole, book, earlier, whole.pieces.size)
  spec more = kept_pieces(whole, book, later, whole.pieces.size)
  prove every at in 0..whole.pieces.size {
    if is_safe(whole.spoilers, book, earlier, at) { is_safe(whole.spoilers, book, later, at) }
  }

  prove every at in 0..whole.pieces.size {
    every other in 0..whole.pieces.size {
      if is_kept(whole, book, earlier, at) {
        leaves_in_place(whole.pieces[other], whole.pieces[at], few)
      }
    }
  } by {
    a_kept_piece_stays_in_place(whole, book, earlier, at, other)
  }

  reading.text_stays_as_a_guide_grows(few, more)
}

pub proof fn passing_the_same_trims_alike(whole: Guide, book: Book, one: Reader, other: Reader) {
  require is_reader(book, one), is_reader(book, other), are_in_book(whole.spoilers, book)
  require every spoiler in whole.spoilers {
    is_behind(book, one, spoiler.point) == is_behind(book, other, spoiler.point)
  }

  claim if whole.trim(book, one) returns first and whole.trim(book, other) returns second {
    first == second
  }

  prove every count in 0..whole.pieces.size + 1 {
    kept_pieces(whole, book, one, count) == kept_pieces(whole, book, other, count)
  }
}

// Says for each piece whether it's in any of the spoilers, in time that doesn't grow with nesting.
fn coverage(spoilers: [Spoiler], piece_count: Size) -> List<Bool> {
  claim result.size == piece_count
  claim every at in 0..piece_count {
    result[at] == any spoiler in spoilers { spoiler.from <= at < spoiler.to }
  }

  var furthest_end = List.filled(piece_count, 0)
  for done, spoiler in spoilers {
    invariant every each in spoilers[..done] {
      if each.from < piece_count { each.to <= furthest_end[each.from] }
    }

    invariant every from, end in furthest_end {
      end == 0 or any each in spoilers { each.from == from and each.to == end }
    }

    if spoiler.from < piece_count {
      furthest_end[spoiler.from] = max(furthest_end[spoiler.from], spoiler.to)
    }
  }

  var covered = List<Bool>(), covered_until = 0
  for at in 0..piece_count {
    invariant every each in spoilers {
      if each.from < at { each.to <= covered_until }
    }

    invariant covered_until == 0
      or any each in spoilers { each.from < at and each.to == covered_until }

    covered_until = max(covered_until, furthest_end[at])
    covered.push(at < covered_until)
  }

  covered
}

// The guide has the pieces that were written, and just the spoilers that its marks call for.
pub spec fn is_as_marked(whole: Guide, marked: Markup) -> Bool {
  say_the_same(marked.pieces, whole.pieces)
    and any paired in 0..whole.spoilers.size + 1 { are_spoilers_of(whole.spoilers, marked, paired) }
}

spec fn are_spoilers_of(spoilers: [Spoiler], marked: Markup, paired: Int) -> Bool {
  0 <= paired <= spoilers.size
    and passages.are_spoilers_of_marks(spoilers[..paired], marked)
    and passages.are_spoilers_of_characters(spoilers[paired..], marked.pieces, marked.pieces.size)
}

pub spec fn are_in_book(spoilers: [Spoiler], book: Book) -> Bool {
  every spoiler in spoilers { is_point(book, spoiler.point) }
}

// The second reader is given every piece that the first is, and has it in the text if the first
// does.
pub spec fn gets_no_more(whole: Guide, book: Book, one: Reader, other: Reader) -> Bool {
  few = kept_pieces(whole, book, one, whole.pieces.size)
  more = kept_pieces(whole, book, other, whole.pieces.size)
  every piece in few {
    more.has(piece) and if is_in_text(piece, few) { is_in_text(piece, more) }
  }
}

// A piece is safe if the reader has passed the point of every spoiler that it's in.
spec fn is_safe(spoilers: [Spoiler], book: Book, reader: Reader, at: Int) -> Bool {
  every spoiler in spoilers {
    if spoiler.from <= at < spoiler.to { is_behind(book, reader, spoiler.point) }
  }
}

// The reader has nothing of the passages that open or close on this line, is waiting for one of
// them, and has nothing else there that brings it out.
spec fn is_emptied(whole: Guide, book: Book, reader: Reader, line: Int) -> Bool {
  (any spoiler in whole.spoilers {
    has_mark_on(spoiler, line) and not is_behind(book, reader, spoiler.point)
  })
    and every at in 0..whole.pieces.size {
      if is_safe(whole.spoilers, book, reader, at) { not brings_out(whole, at, line) }
    }
}

spec fn brings_out(whole: Guide, at: Int, line: Int) -> Bool {
  piece = whole.pieces.get(at) else return false
  (piece.line == line and piece.part.brings_out_line())
    or (not piece.part.is_space() and any spoiler in whole.spoilers {
      has_mark_on(spoiler, line) and spoiler.from <= at < spoiler.to
    })
}

spec fn has_shown(pieces: [Piece], is_hidden: [Bool], from: Int, to: Int) -> Bool {
  any at in from..to { is_shown(pieces, is_hidden, at) }
}

spec fn is_shown(pieces: [Piece], is_hidden: [Bool], at: Int) -> Bool {
  0 <= at < pieces.size == is_hidden.size and not is_hidden[at] and not pieces[at].part.is_space()
}

spec fn is_next_shown(pieces: [Piece], is_hidden: [Bool], from: Int, next: Int) -> Bool {
  from <= next
    and (next == pieces.size or is_shown(pieces, is_hidden, next))
    and not has_shown(pieces, is_hidden, from, next)
}

spec fn is_kept(whole: Guide, book: Book, reader: Reader, at: Int) -> Bool {
  whole.pieces.get(at) is some(piece)
    and is_safe(whole.spoilers, book, reader, at)
    and not (piece.part.is_dropped_with_line() and is_emptied(whole, book, reader, piece.line))
}

// The kept ones among the guide's first `count` pieces.
spec fn kept_pieces(whole: Guide, book: Book, reader: Reader, count: Int) -> [Piece] {
  claim every piece in result {
    any at in 0..min(count, whole.pieces.size) {
      piece == whole.pieces[at] and is_kept(whole, book, reader, at)
    }
  }

  claim every at in 0..count {
    if count <= whole.pieces.size and is_kept(whole, book, reader, at) {
      result.has(whole.pieces[at])
    }
  }

  if count <= 0 or count > whole.pieces.size { return [] }
  earlier = kept_pieces(whole, book, reader, count - 1)
  if is_kept(whole, book, reader, count - 1) {
    earlier + [whole.pieces[count - 1]]
  } else {
    earlier
  }
}

// A heading above a kept piece is kept too, unless another one ends its section first.
proof fn a_kept_piece_stays_in_place(
  whole: Guide,
  book: Book,
  reader: Reader,
  at: Int,
  other: Int,
) {
  require 0 <= at < whole.pieces.size, 0 <= other < whole.pieces.size
  require is_kept(whole, book, reader, at)
  decreases whole.pieces.size - other

  spec pieces = whole.pieces
  spec kept = kept_pieces(whole, book, reader, pieces.size)
  claim leaves_in_place(pieces[other], pieces[at], kept)

  prove if other <= at and passages.takes_along(pieces, other, at) {
    is_safe(whole.spoilers, book, reader, other)
  }

  prove every next in other + 1..pieces.size {
    leaves_in_place(pieces[next], pieces[at], kept)
  } by {
    a_kept_piece_stays_in_place(whole, book, reader, at, next)
  }
}
