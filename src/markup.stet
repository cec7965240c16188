// Splits a guide into the pieces that may be printed and the spoiler marks that lie between them.
import unicode
import ./book { Book, Point, is_point }
import ./fences { Fence }
import ./labels
import ./lookalikes
import ./lookup
import ./mistakes { Mistake, Problem }
import ./notation
import ./pieces {
  Character, Heading, Level, Part, Piece, are_lines, are_pieces_in_book, can_follow, comes_before,
  do_characters_lead, is_part_in_book,
}
import ./typos

// Each mark lies just before the piece whose index is `at`.
pub type Mark = open(Opening) | close(Closing)

// A mark anywhere on a heading's line lies before the heading, since half a title gives a hint.
// In "3. [[spoiler ch 9]]", the label belongs to the passage that follows, so the mark lies before
// that too.
pub data Opening {
  line: Int,
  at: Size,
  point: Point,
  is_on_heading: Bool = false,
  takes_label: Bool = false,
}

// If the mark is in a fenced block, `fence_at` is the index of the block's opening fence.
pub data Closing { line: Int, at: Size, fence_at: Size? = none }

pub data Markup { pieces: List<Piece>, marks: List<Mark> }

pub type Token = part(Part) | open(Point) | close

pub fn read(book: Book, text: Str) -> Markup {
  claim if succeeds {
    are_marks_in_book(result.marks, book) and are_pieces_in_book(result.pieces, book)
  }

  claim if succeeds {
    are_lines(result.pieces) and are_labels_wordless(result.marks, result.pieces)
  }

  claim if succeeds { do_characters_lead(result.pieces, result.pieces.size) }

  var pieces = List<Piece>(), marks = List<Mark>(), fence: Fence? = none, fence_at: Size? = none
  var checker = lookalikes.Checker()
  for index, source in split_lines(text) {
    invariant every piece in pieces { piece.line <= index }

    // Each point was looked up as its mark was read.
    invariant are_marks_in_book(marks, book) and are_pieces_in_book(pieces, book)

    line = index + 1
    fence_before = copy fence
    tokens = read_line_as_seen(book, source, edit fence) catch e {
      fail match e {
        Problem(problem) => Mistake { line, cause: :markup(problem) }
        lookup.Problem(problem) => Mistake { line, cause: :point(problem) }
      }
    }

    is_in_block = fences.holds(fence_before, source)
    checker.check(tokens, is_in_block) catch problem {
      fail Mistake { line, cause: :markup(problem) }
    }

    line_start = pieces.size
    is_on_heading = tokens.any(token => token is :part(:heading(_)))
    is_fence = fence != fence_before and (fence is not none or is_in_block)
    is_bare_label = not is_fence and not has_content(tokens)

    // A heading counts as content, so a mark can't be moved for both reasons.
    prove not (is_on_heading and is_bare_label)
    var takes_label = false, changes_block = fence != fence_before
    for done, token in tokens {
      invariant are_lines(pieces) and are_labels_wordless(marks, pieces)
      invariant are_marks_in_book(marks, book) and are_pieces_in_book(pieces, book)  // as above
      invariant if takes_label {
        is_bare_label and pieces.size > 0 and not pieces[pieces.size - 1].part.is_content()
      }

      invariant every piece in pieces {
        piece.line <= line and every later in done..tokens.size {
          if piece.line == line and tokens[later] is :part(part) { can_follow(piece.part, part) }
        }
      }

      match token {
        :part(part) => {
          if changes_block and part is not :indent(_) {
            fence_at = if fence is none { none } else { pieces.size }
            changes_block = false
          }

          // A new piece disturbs none of those that are there.
          proof a_line_can_grow(pieces, Piece { line, part }, marks)
          pieces.push(Piece { line, part })
          takes_label = is_bare_label
        }
        :open(point) => {
          at = if is_on_heading {
            line_start
          } else if takes_label {
            pieces.size - 1
          } else {
            pieces.size
          }

          marks.push(:open(Opening { line, at, point, is_on_heading, takes_label }))
        }
        :close => {
          marks.push(:close(Closing { line, at: pieces.size, fence_at }))
          takes_label = false
        }
      }
    }
  }

  check_characters(pieces, marks)
  check_order_of_names(book, pieces)
  Markup { pieces, marks }
}

// In Markdown, a carriage return ends a line even without a line feed.
pub fn split_lines(text: Str) -> List<Str> {
  text.trim_prefix("\u{feff}").lines().flat_map(line => line.trim_suffix("\r").split('\r').list())
}

fn check_characters(pieces: [Piece], marks: [Mark]) {
  proved require are_lines(pieces)
  claim if succeeds { do_characters_lead(pieces, pieces.size) }

  var ids = Set<Text>()
  for piece in pieces {
    if piece.part is :character(character) { ids.add(character.id) }
  }

  closing_lines = Set.of(marks.filter_map(mark => if mark is :close(it) { it.line } else { none }))
  var character_line: Int? = none, content_line: Int? = none, secret_line: Int? = none
  for at, Piece { line, part } in pieces {
    invariant every done in 0..at {
      if pieces[done].part.is_content() { content_line is some(last) and pieces[done].line <= last }
    }

    invariant if content_line is some(last) {
      every later in at..pieces.size { last <= pieces[later].line }
    }

    // The end of a wrapped description, such as "U.S." or "1984.", can look like labels.
    if secret_line == line - 1 and part is :ornament(text) and labels.has_letter_or_digit(text) {
      fail Mistake { line, cause: :markup(:description_runs_on) }
    }

    if not part.is_content() { continue }
    if part is :name(id, _) and not ids.has(id) {
      fail Mistake { line, cause: :markup(:unknown_character) }
    }

    if part is :text(text) and typos.has_name_in_single_brackets(ids, text) {
      fail Mistake { line, cause: :markup(:broken_brackets) }
    }

    if part is :character(character) {
      if content_line == line {
        fail Mistake { line, cause: :markup(:character_shares_line) }
      }

      character_line = line
      if character.from is not none or closing_lines.has(line) { secret_line = line }
    }

    // The second line of a wrapped description would be outside the character's `from`.
    if character_line == line - 1 and content_line != line and part is not :heading(_) {
      fail Mistake { line, cause: :markup(:description_runs_on) }
    }

    content_line = line
  }
}

// Names from one chapter go by their written order, so that mustn't go against the book's.
fn check_order_of_names(book: Book, pieces: [Piece]) {
  var by_id_and_chapter = Map<(Text, Size), List<(Point, Text)>>()
  for Piece { line, part } in pieces {
    :character(Character { id, name, from: some(from), .. }) = part else continue
    edit above = by_id_and_chapter.get_or_insert((id, book.chapter_of(from)), [])
    if above.any(((point, other_name)) => point.is_later_in_chapter(from) and other_name != name) {
      fail Mistake { line, cause: :markup(:names_out_of_order) }
    }

    above.push((from, name))
  }
}

// Refuses a line that isn't what it looks like, such as a heading with a no-break space after
// its #.
fn read_line_as_seen(book: Book, source: Str, edit fence: Fence?) -> List<Token> {
  seen = typos.as_seen(source)
  if typos.has_escaped_mark(seen) { fail Problem.escaped_brackets }

  var seen_fence = copy fence
  tokens = read_line(book, source, edit fence)
  if seen != source
      and (shape(read_line(book, seen, edit seen_fence)) != shape(tokens) or seen_fence != fence) {
    fail Problem.invisible_character
  }

  tokens
}

// Returns a line's tokens without their wording and spacing.
fn shape(tokens: [Token]) -> List<Token> {
  tokens.filter_map(token => match token {
    :part(part) if part is :indent(_) or part.is_space() => none
    :part(:text(_)) => Token.part(:text(""))
    :part(:name(_, _) | :character(_)) => Token.part(:name("", is_capitalized: false))
    :part(:filler(_) | :ornament(_)) => Token.part(:filler(""))
    else => token
  })
}

fn read_line(book: Book, source: Str, edit fence: Fence?) -> List<Token> {
  claim if succeeds {
    every token in result { is_token_in_book(token, book) }
  }

  claim if succeeds { is_line(result) }

  if typos.looks_blank(source) { return [:part(:blank)] }

  var tokens = List<Token>(), rest = source.trim_start(), has_begun = false
  indent = source[..source.size - rest.size]
  while not rest.is_empty() {
    invariant is_text_line(tokens) and (has_begun or has_no_parts(tokens))

    // Only `read_mark` makes a token that has a point.
    invariant every token in tokens { is_token_in_book(token, book) }

    (text, after_brackets) = rest.cut_text("[[")
    if typos.has_curly_mark(text) { fail Problem.curly_brackets }
    if typos.has_broken_mark(text) or typos.has_point_in_single_brackets(book, text) {
      fail Problem.broken_brackets
    }

    if has_begun {
      add_text(edit tokens, text)
    } else if not text.is_blank() {
      begin_line(edit tokens, indent, text.trim_start(), edit fence)
      has_begun = true
    }

    marked = after_brackets else break
    (mark, some(after_mark)) = marked.cut_text("]]") else fail Problem.broken_brackets
    token = read_mark(book, mark)
    if token is :part(_) and not has_begun {
      begin_line(edit tokens, indent, "", edit fence)
      has_begun = true
    }

    tokens.push(token)
    rest = after_mark
  }

  if has_broken_heading(tokens) { fail Problem.broken_heading }
  if is_hashtag(tokens) { fail Problem.hashtag }
  if tokens.any(token => token is :close) { tokens = move_pairs_inside(tokens) }
  if not has_content(tokens) { keep_as_ornament(edit tokens) }

  tokens
}

fn has_content(tokens: [Token]) -> Bool {
  tokens.any(token => token is :part(part) and part.is_content())
}

// Adds a line's first text, which only spoiler marks may come before.
fn begin_line(edit tokens: List<Token>, indent: Str, text: Str, edit fence: Fence?) {
  claim if has_no_parts(old tokens) { is_text_line(tokens) }

  was_outside = not fences.holds(fence, indent + text)
  fences.follow(edit fence, indent + text)
  if was_outside and read_heading_after(indent, text) is some((level, title)) {
    tokens.push(:part(:heading(Heading { level })))
    add_text(edit tokens, title)
  } else {
    if not indent.is_empty() { tokens.push(:part(:indent(indent))) }

    // The label in "```text" isn't something to read, so it mustn't keep a heading in view.
    if was_outside and fence is not none {
      tokens.push(:part(:filler(text)))
    } else {
      add_text(edit tokens, text)
    }
  }
}

fn add_text(edit tokens: List<Token>, text: Str) {
  claim if is_text_line(old tokens) { is_text_line(tokens) }

  if text.is_empty() { return }
  tokens.push(:part(if labels.has_words(text) { :text(text) } else { :filler(text) }))
}

// Returns the level and the title of a heading such as "## Chapter 1".
pub fn read_heading(text: Str) -> (Level, Str)? {
  title = text.trim_start_chars("#")
  if title.get(0) is none | some(' ' | '\t') {
    (try Level.of(text.size - title.size), title)
  } else {
    none
  }
}

pub fn read_heading_after(indent: Str, text: Str) -> (Level, Str)? {
  if indent.size < 4 and not indent.has('\t') { read_heading(text) } else { none }
}

// In "##The killer [[spoiler ch 9]]", the mark would hide what follows it, and not the title.
fn has_broken_heading(tokens: [Token]) -> Bool {
  tokens.any(token => token is :open(_))
    and tokens.first_where(token => token is :part(part) and part is not :indent(_))
      is some(:part(:text(text) | :filler(text)))
    and unicode.trim(text).starts_with("#")
}

// In "#[[name a]]DidIt", the text before the mark would pass for a heading with no title.
fn is_hashtag(tokens: [Token]) -> Bool {
  heading_at = tokens.find_where(token => token is :part(:heading(_))) else return false
  tokens[heading_at + 1..].first_where(token => token is :part(_))
    is some(:part(:name(_, _) | :reference(_)))
}

// A token while pairs are being moved. Text loses characters at its ends, and marks gain them.
type Slot { token: Token, lost_at_start: Size = 0, lost_at_end: Size = 0, gained: Text = "" }

fn Slot.text(self) -> Str {
  if @token is :part(:text(text) | :filler(text)) { text } else { "" }
}

// In "([[spoiler ch 9]]a[[/spoiler]])", the brackets belong to the passage, so they move inside.
// They stay pieces of their own, since "(a)" would be a label.
fn move_pairs_inside(tokens: [Token]) -> List<Token> {
  claim if is_text_line(tokens) { is_text_line(result) }
  claim adds_only_text(tokens, result)

  var slots = tokens.map(token => Slot { token }), open = List<Size>()
  for at, token in tokens {
    invariant are_slots_of(slots, tokens)

    if token is :open(_) { open.push(at) }
    if token is :close and open.pop() is some(opened) { take_pairs(edit slots, opened, at) }
  }

  var moved = List<Token>()
  for at, slot in slots {
    invariant has_no_parts(moved) or has_part_before(tokens, at)

    match slot.token {
      :open(_) => {
        moved.push(slot.token)
        add_text(edit moved, slot.gained)
      }
      :close => {
        add_text(edit moved, slot.gained)
        moved.push(slot.token)
      }
      :part(:text(text) | :filler(text)) => {
        end = max(slot.lost_at_start, text.size - slot.lost_at_end)
        add_text(edit moved, text[slot.lost_at_start..end])
      }
      :part(_) => moved.push(slot.token)
    }
  }

  moved
}

// Looks past the marks of enclosing passages, whose pairs would be left empty without this one.
fn take_pairs(edit slots: List<Slot>, opened: Size, closed: Size) {
  require opened <= closed
  claim every tokens: List<Token> {
    if are_slots_of(old slots, tokens) { are_slots_of(slots, tokens) }
  }

  loop {
    left = slots[..opened].find_last_where(
      slot => slot.token is not :open(_) and not 0 < slot.lost_at_end == slot.text().size
    ) else return
    right = closed
      + (slots[closed..].find_where(
        slot => slot.token is not :close and not 0 < slot.lost_at_start == slot.text().size
      ) else return)

    opener_at = slots[left].text().size - slots[left].lost_at_end - 1
    opener = slots[left].text().get(opener_at) else return
    closer = slots[right].text().get(slots[right].lost_at_start) else return
    if (opener, closer) is not ('(', ')') | ('*', '*') | ('_', '_') { return }

    // A character that also closes the passage before this one stays with that passage.
    if opener_at >= slots[left].lost_at_start { slots[opened].gained.insert(0, "{Char(opener)}") }
    slots[closed].gained.add("{Char(closer)}")
    slots[left].lost_at_end += 1
    slots[right].lost_at_start += 1
  }
}

fn keep_as_ornament(edit tokens: List<Token>) {
  claim if is_text_line(old tokens) and not has_content(old tokens) { is_line(tokens) }
  claim adds_only_text(old tokens, tokens)

  for at in 0..tokens.size {
    :part(:filler(text)) = tokens[at] else continue
    if typos.looks_blank(text) { continue }
    tokens[at] = :part(:ornament(text))
  }
}

fn read_mark(book: Book, mark: Str) -> Token {
  claim if succeeds {
    is_token_in_book(result, book) and result is not :part(:blank | :heading(_) | :ornament(_))
  }

  if typos.has_curly_mark(mark) { fail Problem.curly_brackets }
  if typos.has_broken_mark(mark) { fail Problem.broken_brackets }
  words = unicode.words(mark)
  keyword = words.first() else fail Problem.unknown_mark
  argument = words[1..].join(" ")
  match notation.key(keyword) {
    "spoiler" => :open(lookup.point(book, argument))
    "ref" => :part(:reference(lookup.reference(book, argument)))
    "character" => :part(:character(read_character(book, argument)))
    "name" => :part(:name(notation.key(argument), is_capitalized: keyword.starts_with("N")))
    "/spoiler" if argument.is_empty() => :close
    else => fail Problem.unknown_mark
  }
}

fn read_character(book: Book, text: Str) -> Character {
  parts = text.split_text(": ")
  (id, after_id) = parts[0].cut(' ')
  if parts.size < 2 or id.is_empty() { fail Problem.bad_character }

  var from: Point? = none, name_at = 1
  if after_id is some(clause) {
    first = clause.strip_prefix("from ") else fail Problem.bad_character

    // A chapter's label or an edition's name may have a colon too, so the longest point is taken.
    written = [first] + parts[1..]
    for at in 2..parts.size {
      _ = lookup.point(book, written[..at].join(": ")) catch _ { continue }
      name_at = at
    }

    from = lookup.point(book, written[..name_at].join(": "))
  }

  name = parts[name_at..].join(": ")
  if typos.has_from(book, name) { fail Problem.bad_character }
  Character { id: notation.key(id), name: unicode.nfc(name), from }
}

pub spec fn are_marks_in_book(marks: [Mark], book: Book) -> Bool {
  every mark in marks {
    if mark is :open(opening) { is_point(book, opening.point) }
  }
}

spec fn is_token_in_book(token: Token, book: Book) -> Bool {
  match token {
    :part(part) => is_part_in_book(part, book)
    :open(point) => is_point(book, point)
    :close => true
  }
}

pub spec fn are_labels_wordless(marks: [Mark], pieces: [Piece]) -> Bool {
  every mark in marks {
    if mark is :open(opening) and opening.takes_label {
      opening.at < pieces.size and not pieces[opening.at].part.is_content()
    }
  }
}

proof fn a_line_can_grow(pieces: [Piece], next: Piece, marks: [Mark]) {
  require are_lines(pieces), are_labels_wordless(marks, pieces)
  require every piece in pieces { comes_before(piece, next) }
  claim are_lines(pieces + [next]) and are_labels_wordless(marks, pieces + [next])
}

spec fn is_line(tokens: [Token]) -> Bool {
  every later in 0..tokens.size {
    every earlier in 0..later {
      if tokens[earlier] is :part(one) and tokens[later] is :part(other) { can_follow(one, other) }
    }
  }
}

spec fn is_text_line(tokens: [Token]) -> Bool {
  is_line(tokens) and every token in tokens { token is not :part(:blank | :ornament(_)) }
}

spec fn adds_only_text(before: [Token], after: [Token]) -> Bool {
  every token in after {
    token is :part(:text(_) | :filler(_) | :ornament(_)) or before.has(token)
  }
}

spec fn has_no_parts(tokens: [Token]) -> Bool {
  every token in tokens { token is not :part(_) }
}

spec fn has_part_before(tokens: [Token], at: Int) -> Bool {
  any earlier in 0..tokens.size { earlier < at and tokens[earlier] is :part(_) }
}

// A mark only gains from text before it, so it can't put text ahead of a heading.
spec fn are_slots_of(slots: [Slot], tokens: [Token]) -> Bool {
  slots.size == tokens.size and every at, slot in slots {
    slot.token == tokens[at] and (slot.gained.size == 0 or has_part_before(tokens, at))
  }
}
