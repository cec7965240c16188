// Lays out what a reader is given.
import ./book { Book, Reader, is_reader }
import ./cast
import ./guide { Guide, are_in_book }
import ./ink { shows }
import ./lines { Line, Wording }
import ./markup { Character, Heading, Level, Piece, are_lines, do_characters_lead }
import ./outline
import ./reading { is_in_text }

pub fn write(book: Book, reader: Reader, whole: Guide) -> Text {
  proved require is_reader(book, reader), are_in_book(whole.spoilers, book)
  claim if whole.trim(book, reader) returns safe { is_complete(result, book, reader.edition, safe) }

  lay_out(book, reader.edition, whole.trim(book, reader))
}

pub proof fn hidden_pieces_make_no_difference(
  book: Book,
  reader: Reader,
  one: Guide,
  other: Guide,
) {
  require is_reader(book, reader),
    are_in_book(one.spoilers, book),
    are_in_book(other.spoilers, book)
  claim if write(book, reader, one) returns first and write(book, reader, other) returns second {
    if one.trim(book, reader) == other.trim(book, reader) { first == second }
  }
}

// The contents and the characters go after the title and the introduction, ahead of the first
// section.
fn lay_out(book: Book, edition: Size, safe: [Piece]) -> Text {
  proved require are_lines(safe), do_characters_lead(safe, safe.size)
  claim is_complete(result, book, edition, safe)

  known = cast.gather(safe)
  (body, described) = divide(safe, Wording { book, edition, cast: known })
  (at, level) = first_section(body, safe) else (body.size, 2)
  characters = section("Characters", level, known.list(described))
  spec listed = characters
  front = section("Contents", level, outline.contents(body[at..])) + characters
  all_lines = body[..at] + front + body[at..]
  prove every line in listed { all_lines.has(line) }
  lines.to_text(all_lines)
}

// Returns the lines of the text, and each character with their description.
fn divide(safe: [Piece], wording: Wording) -> (List<Line>, List<(Character, Text)>) {
  proved require are_lines(safe), do_characters_lead(safe, safe.size)
  claim every line in result.0 { lines.has_its_words(line, safe, wording) }
  claim every piece in safe {
    if piece.part.is_content() {
      is_in_text(piece, safe)
        == any line in result.0 { line.number == piece.line and line.kind is not :blank }
    }
  }

  claim every piece in safe {
    if piece.part is :character(character) {
      any each in result.1 { each.0 == character }
    }
  }

  var text_lines = List<Line>(), described = List<(Character, Text)>()
  joined = lines.join(safe, wording)
  for at, line in joined {
    invariant every done in 0..at {
      if joined[done].kind is :character(met) {
        any each in described { each.0 == met }
      }
    }

    invariant every each in text_lines {
      any done in 0..at { joined[done] == each }
    }

    invariant every done in 0..at {
      (joined[done].kind is :character(_)) != text_lines.has(joined[done])
    }

    if line.kind is :character(character) {
      described.push((character, line.text))
    } else {
      text_lines.push(line)
    }
  }

  proof lines_agree_with_pieces(safe, joined, text_lines)
  (outline.drop_emptied_sections(text_lines), described)
}

// Skips the title. That goes by what this reader has above it, since hidden text mustn't count.
fn first_section(body: [Line], safe: [Piece]) -> (Size, Level)? {
  for at, line in body {
    :heading(heading) = line.kind else continue
    is_title = heading.level == 1
      and body[..at].all(above => above.kind is :blank)
      and not safe.any(piece => piece.line < line.number and piece.part is :character(_))
    if not is_title { return (at, heading.level) }
  }

  none
}

fn section(title: Str, level: Level, entries: [Text]) -> List<Line> {
  claim every at, entry in entries {
    result.get(at + 1) is some(line) and line.kind is :prose and line.text == entry
  }

  if entries.is_empty() { return [] }
  [Line { kind: :heading(Heading { level }), text: title }]
    + entries.map(text => Line { kind: :prose, text })
}

// Whether a handout has all the words that belong in its text, as this reader should get them, and
// every name that a character has had so far.
pub spec fn is_complete(text: [u8], book: Book, edition: Size, safe: [Piece]) -> Bool {
  (every piece in safe {
    if piece.part is :character(character) { shows(text, character.name) }
  })
    and if safe.size <= 1 << 48 and cast.gather(safe) returns known {
      every piece in safe {
        if is_in_text(piece, safe) {
          lines.shows_part(text, piece.part, Wording { book, edition, cast: known })
        }
      }
    }
}

proof fn lines_agree_with_pieces(safe: [Piece], joined: [Line], text_lines: [Line]) {
  require lines.are_in_order(joined), lines.are_lines_of(joined, safe)
  require every line in text_lines { joined.has(line) }
  require every line in joined { line.kind is :character(_) or text_lines.has(line) }
  claim every line in joined {
    every piece in safe {
      if piece.line == line.number {
        is_in_text(piece, safe) == outline.is_wanted(line, text_lines)
      }
    }
  }

  prove every line in joined {
    outline.is_reading(line) == any piece in safe {
      piece.line == line.number and reading.is_reading(piece, safe)
    }
  }

  prove every line in joined {
    every heading in safe {
      every below in joined {
        every piece in safe {
          if heading.line == line.number
              and heading.part is :heading(_)
              and piece.line == below.number {
            reading.is_under(piece, heading, safe) == outline.is_under(below, line, text_lines)
          }
        }
      }
    }
  }
}
