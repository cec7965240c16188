// Joins the pieces of a trimmed guide into lines, and closes the gaps that hidden pieces left.
import ./book { Book }
import ./cast { Cast }
import ./fences { Fence }
import ./ink { ink_of, joining_hides_nothing, shows, trimming_keeps_ink }
import ./pieces { Character, Heading, Part, Piece, are_lines, do_characters_lead }
import ./references

pub type Kind = blank | heading(Heading) | character(Character) | ornament | prose

// A heading's text is just its title, and a character's is just the description. `number` is its
// line in the guide, if it came from there.
pub data Line { kind: Kind, text: Text = "", number: Int = 0 }

// What the marks in a line stand for, for one reader or a meeting.
pub data Wording { book: read Book, editions: [Size], cast: Cast }

// Takes the pieces of a trimmed guide, since those decide what each character is called.
pub fn Wording.new(book: Book, editions: [Size], kept: [Piece]) -> Wording {
  Wording { book, editions, cast: cast.gather(kept) }
}

// Returns what a reference or a name stands for, and none for any other part.
fn Wording.of_mark(self, part: Part) -> Text? {
  claim if part is :reference(reference)
      and every each in @editions { each < @book.editions.size } {
    result == references.describe(@book, reference, @editions)
  }

  claim if part is :name(id, is_capitalized) { result == @cast.name_of(id, is_capitalized) }

  match part {
    :reference(reference) => references.describe(@book, reference, @editions)
    :name(id, is_capitalized) => @cast.name_of(id, is_capitalized)
    else => none
  }
}

// Leaves out each line that has nothing left but its bullet or punctuation.
pub fn join(pieces: [Piece], wording: Wording) -> List<Line> {
  proved require are_lines(pieces), do_characters_lead(pieces, pieces.size)
  claim are_in_order(result) and are_lines_of(result, pieces)
  claim every line in result { has_its_words(line, pieces, wording) }

  var lines = List<Line>(), from = 0
  for at, piece in pieces {
    invariant 0 <= from <= at and (from == at or at < pieces.size)
    invariant every other in 0..at {
      if at < pieces.size { (other < from) == (pieces[other].line < pieces[at].line) }
    }

    invariant every line in lines {
      if at < pieces.size { line.number < pieces[at].line }
    }

    invariant every done in 0..from { has_a_line(pieces[done], lines) }

    if pieces.get(at + 1)?.line == piece.line { continue }
    line_pieces = pieces[from..at + 1]

    if join_line(line_pieces, piece.line, wording) is some(line) { lines.push(line) }
    from = at + 1
  }

  lines
}

fn join_line(pieces: [Piece], number: Int, wording: Wording) -> Line? {
  proved require are_lines(pieces), do_characters_lead(pieces, pieces.size)
  proved require every piece in pieces { piece.line == number }
  claim match result {
    some(line) =>
      line.number == number and is_line_of(line, pieces) and has_its_words(line, pieces, wording)
    none => every piece in pieces { not piece.part.is_content() }
  }

  kind = try kind_of(pieces)
  text = spell(pieces, wording)
  indent: Str = if pieces[0].part is :indent(spaces) { spaces } else { "" }
  Line { kind, text: tidy(kind, indent, text), number }
}

fn kind_of(pieces: [Piece]) -> Kind? {
  claim if result is none {
    every piece in pieces { not piece.part.is_content() }
  }

  if pieces[0].part is :blank { return :blank }
  if pieces[0].part is :heading(heading) { return :heading(heading) }
  for piece in pieces {
    if piece.part is :character(character) { return :character(character) }
  }

  if pieces.any(piece => piece.part.is_content()) { return :prose }
  if pieces.any(piece => piece.part is :ornament(_)) { :ornament } else { none }
}

fn spell(pieces: [Piece], wording: Wording) -> Text {
  proved require do_characters_lead(pieces, pieces.size),
    every piece in pieces { piece.line == pieces[0].line }
  claim every piece in pieces { shows_part(result, piece.part, wording) }

  var text = ""
  for piece in pieces {
    match piece.part {
      :blank | :heading(_) | :indent(_) => {}
      :filler(more) | :ornament(more) | :text(more) => add_after_mark(edit text, more)
      :reference(_) | :name(_, _) => if wording.of_mark(piece.part) is some(more) {
        ink.add(edit text, more)
      }
      :character(_) => text.clear()  // A bullet may have come before it.
    }
  }

  text
}

fn tidy(kind: Kind, indent: Str, text: Str) -> Text {
  claim shows(result, text)

  proof trimming_keeps_ink(text)
  if kind is :heading(_) | :character(_) {
    proof joining_hides_nothing("", text, text.trim())
    return text.trim()
  }

  // Two spaces at the end are Markdown's line break.
  tidied = "{indent}{if text.ends_with("  ") { text } else { text.trim_end() }}"
  proof joining_hides_nothing(indent, text, tidied)
  tidied
}

// Without this, "a [[spoiler ch 9]]b[[/spoiler]], c" would be trimmed to "a , c".
fn add_after_mark(edit text: Text, more: Str) {
  claim shows(text, old text) and shows(text, more)

  proof trimming_keeps_ink(text)
  proof trimming_keeps_ink(more)
  if more.starts_with(" ") or begins_with_stop(more) { text.truncate(text.trim_end().size) }
  text.add(if text.is_empty() or text.ends_with("(") { more.trim_start() } else { more })
  proof joining_hides_nothing(old text, more, text)
}

fn begins_with_stop(text: Str) -> Bool {
  text.starts_with(")")
    or (text.get(0) is some('.' | ',' | ';' | ':' | '!' | '?')
      and text.get(1) is none | some(' ' | ')'))
}

// Puts one blank line around each heading and between paragraphs, however many the pieces had, so
// that no gap shows where text is hidden.
pub fn to_text(lines: [Line]) -> Text {
  claim every line in lines { line.kind is :blank or shows(result, line.text) }

  var text = "", needs_gap = false, fence: Fence? = none
  for line in lines {
    if line.kind is :blank {
      needs_gap = true
      continue
    }

    // A block's closing fence may be hidden, and then all that follows would be taken as code.
    if line.kind is not :heading(_) {
      fences.follow(edit fence, line.text)
    } else if fence.take() is some(unclosed) and unclosed.closer() is some(closer) {
      ink.add(edit text, "{closer}\n")
    }

    if not text.is_empty() and (needs_gap or line.kind is :heading(_)) { ink.add(edit text, "\n") }
    if line.kind is :heading(heading) { ink.add(edit text, "#".repeat(heading.level) + " ") }
    ink.add(edit text, line.text)
    ink.add(edit text, "\n")
    needs_gap = line.kind is :heading(_)
  }

  text
}

pub spec fn are_in_order(lines: [Line]) -> Bool {
  every later in 0..lines.size {
    every earlier in 0..later { lines[earlier].number < lines[later].number }
  }
}

// Each line is of the kind that its pieces make it, and only a line with no words is left out.
pub spec fn are_lines_of(lines: [Line], pieces: [Piece]) -> Bool {
  (every line in lines { is_line_of(line, pieces) })
    and every piece in pieces { has_a_line(piece, lines) }
}

spec fn has_a_line(piece: Piece, lines: [Line]) -> Bool {
  if piece.part.is_content() {
    any line in lines { line.number == piece.line }
  }
}

spec fn is_line_of(line: Line, pieces: [Piece]) -> Bool {
  (any piece in pieces { piece.line == line.number and makes(piece.part, line.kind) })
    and every piece in pieces {
      if piece.line == line.number { allows(piece.part, line.kind) }
    }
}

spec fn makes(part: Part, kind: Kind) -> Bool {
  match kind {
    :blank => part is :blank
    :heading(heading) => part == :heading(heading)
    :character(character) => part == :character(character)
    :ornament => part is :ornament(_)
    :prose => part.is_content()
  }
}

spec fn allows(part: Part, kind: Kind) -> Bool {
  match part {
    :heading(heading) => kind == :heading(heading)
    :character(character) => kind == :character(character)
    else => not part.is_content() or kind is not :blank | :ornament
  }
}

pub spec fn has_its_words(line: Line, pieces: [Piece], wording: Wording) -> Bool {
  every piece in pieces {
    if piece.line == line.number { shows_part(line.text, piece.part, wording) }
  }
}

// Whether the text has this part's words, as this reader should get them.
pub spec fn shows_part(text: [u8], part: Part, wording: Wording) -> Bool {
  (if part is :text(words) { shows(text, words) })
    and if wording.of_mark(part) is some(words) { shows(text, words) }
}
