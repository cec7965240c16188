// Reads one line of a guide into its parts and its spoiler marks.
import unicode
import ./book { Book, Point, is_point }
import ./false_headings { OtherStyles }
import ./fences { Fence }
import ./labels
import ./lookup
import ./mistakes { Problem }
import ./notation
import ./pairs
import ./pieces { Character, Heading, Level, Part, can_follow, is_part_in_book }
import ./typos

pub type Token = part(Part) | open(Point) | close

// In Markdown, a carriage return ends a line even without a line feed.
pub fn split_lines(text: Str) -> List<Str> {
  text.trim_prefix("\u{feff}").lines().flat_map(line => line.trim_suffix("\r").split('\r').list())
}

pub data Line { tokens: List<Token>, step: fences.Step }

// Takes each line of a guide in turn.
pub type LineReader { fence: Fence? = none, other_styles: OtherStyles = OtherStyles() }

pub fn LineReader.new() -> LineReader { LineReader {} }

pub fn LineReader.read(edit self, book: Book, source: Str) -> Line {
  claim if succeeds {
    is_line(result.tokens) and are_tokens_in_book(result.tokens, book)
  }

  before = copy @fence
  tokens = read_line_as_seen(book, source, edit @fence)
  step = fences.step_of(source, before, after: @fence)
  @other_styles.check(tokens, step.is_in_block)
  Line { tokens, step }
}

// Refuses a line that isn't what it looks like, such as a heading with a no-break space after
// its #.
fn read_line_as_seen(book: Book, source: Str, edit fence: Fence?) -> List<Token> {
  seen = typos.as_seen(source)
  if typos.has_escaped_mark(seen) { fail Problem.escaped_brackets }

  var seen_fence = copy fence
  tokens = read_line(book, source, edit fence)
  if seen != source
      and (shape(read_line(book, seen, edit seen_fence)) != shape(tokens) or seen_fence != fence) {
    fail Problem.invisible_character
  }

  tokens
}

// Returns a line's tokens without their wording and spacing.
fn shape(tokens: [Token]) -> List<Token> {
  tokens.filter_map(token => match token {
    :part(part) if part is :indent(_) or part.is_space() => none
    :part(:text(_)) => Token.part(:text(""))
    :part(:name(_, _) | :character(_)) => Token.part(:name("", is_capitalized: false))
    :part(:filler(_) | :ornament(_)) => Token.part(:filler(""))
    else => token
  })
}

fn read_line(book: Book, source: Str, edit fence: Fence?) -> List<Token> {
  claim if succeeds { is_line(result) and are_tokens_in_book(result, book) }

  if typos.looks_blank(source) { return [:part(:blank)] }

  var tokens = List<Token>(), rest = source.trim_start(), has_begun = false
  indent = source[..source.size - rest.size]
  while not rest.is_empty() {
    invariant is_text_line(tokens) and (has_begun or has_no_parts(tokens))

    // Only `read_mark` makes a token that has a point.
    invariant are_tokens_in_book(tokens, book)

    (text, after_brackets) = rest.cut_text("[[")
    if typos.has_curly_mark(text) { fail Problem.curly_brackets }
    if typos.has_broken_mark(text) or typos.has_point_in_single_brackets(book, text) {
      fail Problem.broken_brackets
    }

    if has_begun {
      add_text(edit tokens, text)
    } else if not text.is_blank() {
      begin_line(edit tokens, indent, text.trim_start(), edit fence)
      has_begun = true
    }

    marked = after_brackets else break
    (mark, some(after_mark)) = marked.cut_text("]]") else fail Problem.broken_brackets
    token = read_mark(book, mark)
    if token is :part(_) and not has_begun {
      begin_line(edit tokens, indent, "", edit fence)
      has_begun = true
    }

    tokens.push(token)
    rest = after_mark
  }

  false_headings.check_opening_hashes(tokens)
  if tokens.any(token => token is :close) { tokens = pairs.move_inside(tokens) }
  if not has_content(tokens) { keep_as_ornament(edit tokens) }

  tokens
}

pub fn has_content(tokens: [Token]) -> Bool {
  tokens.any(token => token is :part(part) and part.is_content())
}

// Adds a line's first text, which only spoiler marks may come before.
fn begin_line(edit tokens: List<Token>, indent: Str, text: Str, edit fence: Fence?) {
  claim if has_no_parts(old tokens) { is_text_line(tokens) }

  was_outside = not fences.holds(fence, indent + text)
  fences.follow(edit fence, indent + text)
  if was_outside and read_heading_after(indent, text) is some((level, title)) {
    tokens.push(:part(:heading(Heading { level })))
    add_text(edit tokens, title)
  } else {
    if not indent.is_empty() { tokens.push(:part(:indent(indent))) }

    // The label in "```text" isn't something to read, so it mustn't keep a heading in view.
    if was_outside and fence is not none {
      tokens.push(:part(:filler(text)))
    } else {
      add_text(edit tokens, text)
    }
  }
}

pub fn add_text(edit tokens: List<Token>, text: Str) {
  claim if is_text_line(old tokens) { is_text_line(tokens) }

  if text.is_empty() { return }
  tokens.push(:part(if labels.has_words(text) { :text(text) } else { :filler(text) }))
}

// Returns the level and the title of a heading such as "## Chapter 1".
pub fn read_heading(text: Str) -> (Level, Str)? {
  title = text.trim_start_chars("#")
  if title.get(0) is none | some(' ' | '\t') {
    (try Level.of(text.size - title.size), title)
  } else {
    none
  }
}

pub fn read_heading_after(indent: Str, text: Str) -> (Level, Str)? {
  if indent.size < 4 and not indent.has('\t') { read_heading(text) } else { none }
}

fn keep_as_ornament(edit tokens: List<Token>) {
  claim if is_text_line(old tokens) and not has_content(old tokens) { is_line(tokens) }
  claim adds_only_text(old tokens, tokens)

  for at in 0..tokens.size {
    :part(:filler(text)) = tokens[at] else continue
    if typos.looks_blank(text) { continue }
    tokens[at] = :part(:ornament(text))
  }
}

fn read_mark(book: Book, mark: Str) -> Token {
  claim if succeeds {
    is_token_in_book(result, book) and result is not :part(:blank | :heading(_) | :ornament(_))
  }

  if typos.has_curly_mark(mark) { fail Problem.curly_brackets }
  if typos.has_broken_mark(mark) { fail Problem.broken_brackets }
  words = unicode.words(mark)
  keyword = words.first() else fail Problem.unknown_mark
  argument = words[1..].join(" ")
  match notation.key(keyword) {
    "spoiler" => :open(lookup.point(book, argument))
    "ref" => :part(:reference(lookup.reference(book, argument)))
    "character" => :part(:character(read_character(book, argument)))
    "name" => :part(:name(notation.key(argument), is_capitalized: keyword.starts_with("N")))
    "/spoiler" if argument.is_empty() => :close
    else => fail Problem.unknown_mark
  }
}

fn read_character(book: Book, text: Str) -> Character {
  parts = text.split_text(": ")
  (id, after_id) = parts[0].cut(' ')
  if parts.size < 2 or id.is_empty() { fail Problem.bad_character }

  var from: Point? = none, name_at = 1
  if after_id is some(clause) {
    first = clause.strip_prefix("from ") else fail Problem.bad_character

    // A chapter's label or an edition's name may have a colon too, so the longest point is taken.
    written = [first] + parts[1..]
    for at in 2..parts.size {
      _ = lookup.point(book, written[..at].join(": ")) catch _ { continue }
      name_at = at
    }

    from = lookup.point(book, written[..name_at].join(": "))
  }

  name = parts[name_at..].join(": ")
  if typos.has_from(book, name) { fail Problem.bad_character }
  Character { id: notation.key(id), name: unicode.nfc(name), from }
}

pub spec fn are_tokens_in_book(tokens: [Token], book: Book) -> Bool {
  every token in tokens { is_token_in_book(token, book) }
}

spec fn is_token_in_book(token: Token, book: Book) -> Bool {
  match token {
    :part(part) => is_part_in_book(part, book)
    :open(point) => is_point(book, point)
    :close => true
  }
}

pub spec fn is_line(tokens: [Token]) -> Bool {
  every later in 0..tokens.size {
    every earlier in 0..later {
      if tokens[earlier] is :part(one) and tokens[later] is :part(other) { can_follow(one, other) }
    }
  }
}

pub spec fn is_text_line(tokens: [Token]) -> Bool {
  is_line(tokens) and every token in tokens { token is not :part(:blank | :ornament(_)) }
}

pub spec fn adds_only_text(before: [Token], after: [Token]) -> Bool {
  every token in after {
    token is :part(:text(_) | :filler(_) | :ornament(_)) or before.has(token)
  }
}

pub spec fn has_no_parts(tokens: [Token]) -> Bool {
  every token in tokens { token is not :part(_) }
}
