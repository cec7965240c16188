// Lays out what a reader is given.
import ./book { Book, Reader, is_reader }
import ./cast
import ./guide { Guide, are_in_book }
import ./lines { Line, Wording }
import ./markup { Character, Heading, Level }
import ./outline

// The contents and the characters go after the title and the introduction, ahead of the first
// section.
pub fn write(book: Book, reader: Reader, whole: Guide) -> Text {
  proved require is_reader(book, reader), are_in_book(whole.spoilers, book)

  safe = whole.trim(book, reader)
  known = cast.gather(safe)
  var text_lines = List<Line>(), described = List<(Character, Text)>()
  for line in lines.join(safe, Wording { book, edition: reader.edition, cast: known }) {
    if line.kind is :character(character) {
      described.push((character, line.text))
    } else {
      text_lines.push(line)
    }
  }

  body = outline.drop_emptied_sections(text_lines)
  (at, level) = first_section(body) else (body.size, 2)
  front = section("Contents", level, outline.contents(body))
    + section("Characters", level, known.list(described))
  lines.to_text(body[..at] + front + body[at..])
}

fn first_section(body: [Line]) -> (Size, Level)? {
  for at, line in body {
    if line.kind is :heading(heading) and heading.role is not :title { return (at, heading.level) }
  }

  none
}

fn section(title: Str, level: Level, entries: [Text]) -> List<Line> {
  if entries.is_empty() { return [] }
  [Line { kind: :heading(Heading { level }), text: title }]
    + entries.map(text => Line { kind: :prose, text })
}
