// Joins the pieces of a trimmed guide into lines, and closes the gaps that hidden pieces left.
import ./book { Book }
import ./cast { Cast }
import ./markup { Character, Heading, Piece }
import ./references

pub type Kind = blank | heading(Heading) | character(Character) | ornament | prose

// A heading's text is just its title, and a character's is just the description.
pub data Line { kind: Kind, text: Text = "" }

// What the marks in a line stand for, for one reader.
pub data Wording { book: read Book, edition: Size, cast: read Cast }

// Leaves out each line that has nothing left but its bullet or punctuation.
pub fn join(pieces: [Piece], wording: Wording) -> List<Line> {
  var lines = List<Line>()
  for line_pieces in pieces.chunks_by(piece => piece.line) {
    if join_line(line_pieces, wording) is some(line) { lines.push(line) }
  }

  lines
}

fn join_line(pieces: [Piece], wording: Wording) -> Line? {
  var kind: Kind? = none, described: Character? = none, indent = "", text = ""
  for piece in pieces {
    match piece.part {
      :blank => return Line { kind: :blank }
      :heading(_) => {}
      :indent(spaces) => indent = spaces
      :filler(more) => add_after_mark(edit text, more)
      :ornament(more) => {
        add_after_mark(edit text, more)
        kind = kind else :ornament
      }
      :text(more) => {
        add_after_mark(edit text, more)
        kind = :prose
      }
      :reference(reference) => {
        text.add(references.describe(wording.book, reference, wording.edition))
        kind = :prose
      }
      :name(id, is_capitalized) => {
        text.add(wording.cast.name_of(id, is_capitalized))
        kind = :prose
      }
      :character(character) => {
        described = character
        text.clear()  // A bullet may have come before it.
      }
    }
  }

  if pieces[0].part is :heading(heading) {
    return Line { kind: :heading(heading), text: text.trim() }
  }

  if described is some(character) {
    return Line { kind: :character(character), text: text.trim() }
  }

  // Two spaces at the end are Markdown's line break.
  Line { kind: try kind, text: indent + if text.ends_with("  ") { text } else { text.trim_end() } }
}

// Without this, "a [[spoiler ch 9]]b[[/spoiler]], c" would be trimmed to "a , c".
fn add_after_mark(edit text: Text, more: Str) {
  if more.starts_with(" ") or begins_with_stop(more) { text.truncate(text.trim_end().size) }
  text.add(if text.is_empty() { more.trim_start() } else { more })
}

fn begins_with_stop(text: Str) -> Bool {
  text.get(0) is some('.' | ',' | ';' | ':' | '!' | '?' | ')') and text.get(1) is none | some(' ')
}

// Puts one blank line around each heading and between paragraphs, however many the pieces had, so
// that no gap shows where text is hidden.
pub fn to_text(lines: [Line]) -> Text {
  var text = "", needs_gap = false, fence: Text? = none
  for line in lines {
    if line.kind is :blank {
      needs_gap = true
      continue
    }

    // A block's closing fence may be hidden, and then all that follows would be taken as code.
    if line.kind is not :heading(_) {
      markup.follow_fence(edit fence, line.text.trim_start())
    } else if fence.take() is some(unclosed) {
      text.add("{unclosed}\n")
    }

    if not text.is_empty() and (needs_gap or line.kind is :heading(_)) { text.add("\n") }
    if line.kind is :heading(heading) { text.add("#".repeat(heading.level) + " ") }
    text.add("{line.text}\n")
    needs_gap = line.kind is :heading(_)
  }

  text
}
