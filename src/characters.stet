// Refuses the mistakes in characters' lines, and in the marks that name them.
import ./labels
import ./markup { Mark }
import ./mistakes { Mistake, Problem }
import ./pieces { Piece, are_lines, do_characters_lead }
import ./typos

// Reports the first piece that's at fault. If it has two mistakes, it's for the one listed first.
pub fn check(pieces: [Piece], marks: [Mark]) {
  proved require are_lines(pieces)
  claim if succeeds { do_characters_lead(pieces, pieces.size) }

  ids = ids_of(pieces)
  searches: [(Size?, Problem); 5] = [
    (find_unknown_id(pieces, ids), :unknown_character),
    (find_name_in_single_brackets(pieces, ids), :broken_brackets),
    (find_character_after_content(pieces), :character_shares_line),
    (find_text_under_description(pieces), :description_runs_on),
    (find_labels_under_secret_description(pieces, marks), :description_runs_on),
  ]

  found = searches.filter_map(((at, problem)) => (try at, problem))
  (at, problem) = found.min_by(each => each.0) else return
  fail Mistake { line: pieces[at].line, cause: :markup(problem) }
}

fn ids_of(pieces: [Piece]) -> Set<Text> {
  var ids = Set<Text>()
  for piece in pieces {
    if piece.part is :character(character) { ids.add(character.id) }
  }

  ids
}

fn find_unknown_id(pieces: [Piece], ids: Set<Text>) -> Size? {
  pieces.find_where(piece => piece.part is :name(id, _) and not ids.has(id))
}

fn find_name_in_single_brackets(pieces: [Piece], ids: Set<Text>) -> Size? {
  pieces.find_where(
    piece => piece.part is :text(text) and typos.has_name_in_single_brackets(ids, text)
  )
}

// A character's mark has to begin its line, apart from a bullet or a label.
fn find_character_after_content(pieces: [Piece]) -> Size? {
  proved require are_lines(pieces)
  claim if result is none { do_characters_lead(pieces, pieces.size) }

  var content_line: Int? = none
  for at, Piece { line, part } in pieces {
    invariant every done in 0..at {
      if pieces[done].part.is_content() { content_line is some(last) and pieces[done].line <= last }
    }

    invariant if content_line is some(last) {
      every later in at..pieces.size { last <= pieces[later].line }
    }

    if part is :character(_) and content_line == line { return at }
    if part.is_content() { content_line = line }
  }

  none
}

// The second line of a wrapped description would be outside the character's `from`.
fn find_text_under_description(pieces: [Piece]) -> Size? {
  var line_below: Int? = none
  for at, Piece { line, part } in pieces {
    if part is :character(_) {
      line_below = line + 1
    } else if part is :heading(_) {
      line_below = none
    } else if line_below == line and part.is_content() {
      return at
    }
  }

  none
}

// The end of a wrapped description, such as "U.S." or "1984.", can look like labels. That only
// matters if a `from` or a passage hides the line above.
fn find_labels_under_secret_description(pieces: [Piece], marks: [Mark]) -> Size? {
  closing_lines = Set.of(marks.filter_map(mark => if mark is :close(it) { it.line } else { none }))
  var line_below: Int? = none
  for at, Piece { line, part } in pieces {
    if part is :character(character) and (character.from is not none or closing_lines.has(line)) {
      line_below = line + 1
    }

    if line_below == line and part is :ornament(text) and labels.has_letter_or_digit(text) {
      return at
    }
  }

  none
}
