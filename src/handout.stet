// Lays out what a reader or a meeting is given.
import ./book { Book, Reader, is_no_further, is_reader }
import ./cast
import ./changes
import ./guide { Guide, are_in_book }
import ./ink { shows }
import ./lines { Line, Wording }
import ./meeting { are_readers }
import ./outline
import ./pieces { Character, Heading, Level, Piece, are_lines, do_characters_lead }
import ./progress
import ./reading { is_in_text }

// `since` is where the reader was last time, if the contents should say what's different.
pub fn write(book: Book, reader: Reader, whole: Guide, since: Reader? = none) -> Text {
  proved require is_reader(book, reader), are_in_book(whole.spoilers, book)
  proved require if since is some(earlier) { is_reader(book, earlier) }
  claim if whole.trim(book, reader) returns kept {
    is_complete(result, book, [reader.edition], kept)
  }

  // The tags go by just what the reader was given at `since`, and there are none without it.
  claim any lay_out(_, editions, kept, notice, compared) returned text {
    text == result
      and editions == [reader.edition]
      and kept == whole.trim(book, reader)
      and notice is none
      and match since {
        none => compared is none
        some(earlier) => if is_no_further(book, earlier, reader)
            and whole.trim(book, earlier) returns given {
          compared == body_of(book, editions, given)
        }
      }
  }

  var last_time: List<Line>? = none
  if since is some(earlier) {
    // If `since` is further on, a tag for what's different there would point at hidden text.
    common = meeting.common_reader(book, [reader, earlier])
    prove if is_no_further(book, earlier, reader)
        and whole.trim(book, common) returns compared
        and whole.trim(book, earlier) returns given {
      compared == given
    } by {
      guide.passing_the_same_trims_alike(whole, book, common, earlier)
    }

    last_time = body_of(book, [reader.edition], whole.trim(book, common))
  }

  lay_out(book, [reader.edition], whole.trim(book, reader), notice: none, last_time)
}

// It's given no names, so that the handout can't tell who's behind.
pub fn write_for_meeting(book: Book, readers: [Reader], whole: Guide) -> Text {
  proved require are_readers(book, readers), are_in_book(whole.spoilers, book)
  claim if meeting.common_reader(book, readers) returns common
      and meeting.editions(book, readers) returns editions
      and progress.of_everyone(book, common) returns notice
      and whole.trim(book, common) returns kept
      and lay_out(book, editions, kept, notice, last_time: none) returns text {
    result == text and is_complete(result, book, editions, kept) and shows(result, notice)
  }

  common = meeting.common_reader(book, readers)
  notice = progress.of_everyone(book, common)
  lay_out(book, meeting.editions(book, readers), whole.trim(book, common), notice, last_time: none)
}

pub proof fn hidden_pieces_make_no_difference(
  book: Book,
  reader: Reader,
  one: Guide,
  other: Guide,
) {
  require is_reader(book, reader),
    are_in_book(one.spoilers, book),
    are_in_book(other.spoilers, book)
  claim if write(book, reader, one) returns first and write(book, reader, other) returns second {
    if one.trim(book, reader) == other.trim(book, reader) { first == second }
  }
}

// Nothing that's only given at `since` can show in the tags.
pub proof fn a_later_since_gives_nothing_away(
  book: Book,
  reader: Reader,
  since: Reader,
  one: Guide,
  other: Guide,
) {
  require is_reader(book, reader), is_reader(book, since), is_no_further(book, reader, since)
  require are_in_book(one.spoilers, book), are_in_book(other.spoilers, book)
  claim if write(book, reader, one, since) returns first
      and write(book, reader, other, since) returns second {
    if one.trim(book, reader) == other.trim(book, reader) { first == second }
  }

  spec common = meeting.common_reader(book, [reader, since])
  guide.passing_the_same_trims_alike(one, book, common, reader)
  guide.passing_the_same_trims_alike(other, book, common, reader)
}

pub proof fn the_order_of_a_roster_makes_no_difference(
  book: Book,
  one: [Reader],
  other: [Reader],
  whole: Guide,
) {
  require are_readers(book, one), are_readers(book, other), are_in_book(whole.spoilers, book)
  require every reader in one { other.has(reader) }, every reader in other { one.has(reader) }
  claim if write_for_meeting(book, one, whole) returns first
      and write_for_meeting(book, other, whole) returns second {
    first == second
  }

  spec common = meeting.common_reader(book, one)
  spec other_common = meeting.common_reader(book, other)
  guide.passing_the_same_trims_alike(whole, book, common, other_common)
  prove meeting.editions(book, one) == meeting.editions(book, other)
  prove book.chapters_read(common) == book.chapters_read(other_common)
}

// A meeting's notice, the contents and the characters go after the title and the introduction,
// ahead of the first section.
fn lay_out(
  book: Book,
  editions: [Size],
  kept: [Piece],
  notice: Text?,
  last_time: List<Line>?,
) -> Text {
  proved require are_lines(kept), do_characters_lead(kept, kept.size)
  claim is_complete(result, book, editions, kept)
  claim if notice is some(text) { shows(result, text) }

  // In the lines that become the handout, the contents list just the headings, less the title.
  // Those lines are made without `last_time`, which only puts tags on their entries.
  claim any divide(pieces, wording) returned (body, described) {
    pieces == kept
      and identical(wording, Wording { book, editions, cast: cast.gather(kept) })
      and body == body_of(book, editions, kept)
      and is_text_of(body, kept)
      and any add_lists(of, from, told, people) returned Page { lines: plain, front_at: at, .. } {
        of == body
          and from == kept
          and told == notice
          and people == wording.cast.list(described)
          and has_lists_at(plain, body, kept, notice, at)
          and any lines.to_text(page) returned text {
            text == result and match last_time {
              none => page == plain
              some(earlier) =>
                changes.is_tagged(page, plain, lists_at(notice, at) + 1, body[at..], earlier)
            }
          }
      }
  }

  wording = Wording(book, editions, kept)
  (body, described) = divide(kept, wording)
  entries = wording.cast.list(described)
  Page { lines: plain, front_at, first_entry } = add_lists(body, kept, notice, entries)
  spec untagged = plain
  page = match last_time {
    none => plain
    some(earlier) => changes.add_tags(plain, first_entry, body[front_at..], earlier)
  }

  printed = lines.to_text(page)
  prove every line in untagged { line.kind is :blank or shows(printed, line.text) }
  proof names_reach_the_page(printed, kept, described, entries)
  proof words_reach_the_page(printed, kept, body, wording)
  printed
}

// All of a handout's lines. The notice and the lists were put in at the index `front_at`, and any
// entries in the contents begin at `first_entry`.
data Page { lines: List<Line>, front_at: Size, first_entry: Size }

fn add_lists(body: [Line], kept: [Piece], notice: Text?, people: [Text]) -> Page {
  claim result.front_at <= body.size
    and has_lists_at(result.lines, body, kept, notice, result.front_at)
  claim result.first_entry == lists_at(notice, result.front_at) + 1

  (at, level) = first_section(body, kept) else (body.size, 2)
  this_meeting = if notice is some(text) { section("This meeting", level, [text]) } else { [] }
  contents = section("Contents", level, outline.contents(body[at..]))
  characters = section("Characters", level, people)
  first_entry = at + this_meeting.size + 1  // It's just below the heading "Contents".
  front = this_meeting + contents + characters
  Page { lines: body[..at] + front + body[at..], front_at: at, first_entry }
}

// Returns the lines that a handout has from the guide, without its lists.
fn body_of(book: Book, editions: [Size], kept: [Piece]) -> List<Line> {
  proved require are_lines(kept), do_characters_lead(kept, kept.size)

  divide(kept, Wording(book, editions, kept)).0
}

// Returns the lines of the text, and each character with their description.
fn divide(kept: [Piece], wording: Wording) -> (List<Line>, List<(Character, Text)>) {
  proved require are_lines(kept), do_characters_lead(kept, kept.size)
  claim every line in result.0 { lines.has_its_words(line, kept, wording) }
  claim is_text_of(result.0, kept)
  claim every piece in kept {
    if piece.part is :character(character) {
      any each in result.1 { each.0 == character }
    }
  }

  var text_lines = List<Line>(), described = List<(Character, Text)>()
  joined = lines.join(kept, wording)
  for at, line in joined {
    invariant every done in 0..at {
      if joined[done].kind is :character(met) {
        any each in described { each.0 == met }
      }
    }

    invariant every each in text_lines {
      any done in 0..at { joined[done] == each }
    }

    invariant every done in 0..at {
      (joined[done].kind is :character(_)) != text_lines.has(joined[done])
    }

    if line.kind is :character(character) {
      described.push((character, line.text))
    } else {
      text_lines.push(line)
    }
  }

  proof lines_agree_with_pieces(kept, joined, text_lines)
  (outline.drop_emptied_sections(text_lines), described)
}

// Skips the title. That goes by what this reader has above it, and not by the heading's role, since
// hidden text mustn't count.
fn first_section(body: [Line], kept: [Piece]) -> (Size, Level)? {
  claim has_just_title_above(body, kept, if result is some((at, _)) { at } else { body.size })

  for at, line in body {
    :heading(heading) = line.kind else continue
    is_title = heading.level == 1
      and body[..at].all(above => above.kind is :blank)
      and not kept.any(piece => piece.line < line.number and piece.part is :character(_))
    if not is_title { return (at, heading.level) }
  }

  none
}

fn section(title: Str, level: Level, entries: [Text]) -> List<Line> {
  claim every at, entry in entries {
    result.get(at + 1) is some(line) and line.kind is :prose and line.text == entry
  }

  if entries.is_empty() { return [] }
  [Line { kind: :heading(Heading { level }), text: title }]
    + entries.map(text => Line { kind: :prose, text })
}

// Whether a handout has all the words that belong in its text, as this reader should get them, and
// every name that a character has had so far.
//
// The limit on `kept.size` leaves out no guide, since no list in a running program can be longer.
// A proof's lists can be, so without it this couldn't pass `kept` to `cast.gather`, which is code.
pub spec fn is_complete(text: [u8], book: Book, editions: [Size], kept: [Piece]) -> Bool {
  (every piece in kept {
    if piece.part is :character(character) { shows(text, character.name) }
  })
    and if kept.size <= 1 << 48 and cast.gather(kept) returns known {
      every piece in kept {
        if is_in_text(piece, kept) {
          lines.shows_part(text, piece.part, Wording { book, editions, cast: known })
        }
      }
    }
}

// The body has a line for just the words and headings that belong in the text.
spec fn is_text_of(body: [Line], kept: [Piece]) -> Bool {
  every piece in kept {
    if piece.part.is_content() {
      is_in_text(piece, kept)
        == any line in body { line.number == piece.line and line.kind is not :blank }
    }
  }
}

// The page is the body with any notice and the lists put in at this line, and only the title isn't
// listed.
spec fn has_lists_at(page: [Line], body: [Line], kept: [Piece], notice: Text?, at: Int) -> Bool {
  opaque
  start = lists_at(notice, at)
  end = at + page.size - body.size
  0 <= at <= start <= end <= page.size
    and page[..at] == body[..at]
    and page[end..] == body[at..]
    and has_just_title_above(body, kept, at)
    and is_list(page[at..start], "This meeting")
    and (if notice is some(text) { page[at + 1].text == text })
    and are_lists(page[start..end], body[at..].filter(line => line.kind is :heading(_)))
}

// The lists come after any notice, which takes a heading and one line.
spec fn lists_at(notice: Text?, front_at: Int) -> Int {
  if notice is none { front_at } else { front_at + 2 }
}

spec fn has_just_title_above(body: [Line], kept: [Piece], first: Int) -> Bool {
  every at, line in body {
    if line.kind is :heading(_) { (at < first) == is_title_at(body, kept, at) }
  }
}

// A level 1 heading is the title if the reader gets no line and no character from above it.
spec fn is_title_at(body: [Line], kept: [Piece], at: Int) -> Bool {
  body.get(at) is some(line)
    and line.kind is :heading(heading)
    and heading.level == 1
    and (every above in 0..at { body[above].kind is :blank })
    and every piece in kept {
      if piece.part is :character(_) { line.number <= piece.line }
    }
}

// The contents have an entry for each heading, in order, and end where the characters begin.
spec fn are_lists(front: [Line], headings: [Line]) -> Bool {
  end = if headings.size == 0 { 0 } else { headings.size + 1 }
  end <= front.size
    and is_list(front[..end], "Contents")
    and is_list(front[end..], "Characters")
    and every at, heading in headings { outline.is_entry(front[at + 1].text, heading) }
}

spec fn is_list(list: [Line], title: Text) -> Bool {
  every at, line in list {
    if at == 0 { line.kind is :heading(_) and line.text == title } else { line.kind is :prose }
  }
}

proof fn names_reach_the_page(
  text: [u8],
  kept: [Piece],
  described: [(Character, Text)],
  entries: [Text],
) {
  require every piece in kept {
    if piece.part is :character(character) {
      any each in described { each.0 == character }
    }
  }

  require every each in described {
    any entry in entries { shows(entry, each.0.name) }
  }

  require every entry in entries { shows(text, entry) }
  claim every piece in kept {
    if piece.part is :character(character) { shows(text, character.name) }
  }
}

proof fn words_reach_the_page(text: [u8], kept: [Piece], body: [Line], wording: Wording) {
  require every line in body {
    lines.has_its_words(line, kept, wording) and (line.kind is :blank or shows(text, line.text))
  }

  require is_text_of(body, kept)
  claim every piece in kept {
    if is_in_text(piece, kept) { lines.shows_part(text, piece.part, wording) }
  }
}

proof fn lines_agree_with_pieces(kept: [Piece], joined: [Line], text_lines: [Line]) {
  require lines.are_in_order(joined), lines.are_lines_of(joined, kept)
  require every line in text_lines { joined.has(line) }
  require every line in joined { line.kind is :character(_) or text_lines.has(line) }
  claim every line in joined {
    every piece in kept {
      if piece.line == line.number {
        is_in_text(piece, kept) == outline.is_wanted(line, text_lines)
      }
    }
  }

  prove every line in joined {
    outline.is_reading(line) == any piece in kept {
      piece.line == line.number and reading.is_reading(piece, kept)
    }
  }

  prove every line in joined {
    every heading in kept {
      every below in joined {
        every piece in kept {
          if heading.line == line.number
              and heading.part is :heading(_)
              and piece.line == below.number {
            reading.is_under(piece, heading, kept) == outline.is_under(below, line, text_lines)
          }
        }
      }
    }
  }
}
