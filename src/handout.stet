// Lays out what a reader is given.
import ./book { Book, Reader }
import ./guide { Guide }
import ./lines { Line, Wording }
import ./markup { Heading, Level }
import ./outline

// The contents go after the title and the introduction, ahead of the first section.
pub fn write(book: Book, reader: Reader, whole: Guide) -> Text {
  wording = Wording { book, edition: reader.edition }
  body = outline.drop_emptied_sections(lines.join(whole.trim(book, reader), wording))
  (at, level) = first_section(body) else (body.size, 2)
  lines.to_text(body[..at] + section("Contents", level, outline.contents(body)) + body[at..])
}

fn first_section(body: [Line]) -> (Size, Level)? {
  for at, line in body {
    if line.kind is :heading(heading) and heading.role is not :title { return (at, heading.level) }
  }

  none
}

fn section(title: Str, level: Level, entries: [Line]) -> List<Line> {
  if entries.is_empty() { return [] }
  [Line { kind: :heading(Heading { level }), text: title }] + entries
}
