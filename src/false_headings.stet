// Refuses the lines that a librarian and the program might not agree are headings.
//
//   Such a line                 is refused as            by
//   ##Title [[spoiler ch 9]]    marked_non_heading       check_opening_hashes
//   #[[name a]]DidIt            name_after_hashes        check_opening_hashes
//   Title, with === under it    underlined_heading       OtherStyles.check
//   > ## Title                  nested_heading           OtherStyles.check
//   #[[spoiler ch 1]]DidIt      heading_made_by_marks    check_ends_of_unclosed_marks
//
// The first two checks run as each line is read. The last waits until the marks are paired, since
// it only refuses a line that ends an unclosed one.
import unicode
import ./fences { Fence }
import ./labels
import ./line_reader { Token }
import ./mistakes { Mistake, Problem }
import ./notation
import ./passages { Spoiler }
import ./pieces { Piece }
import ./typos

pub fn check_opening_hashes(tokens: [Token]) {
  if is_marked_non_heading(tokens) { fail Problem.marked_non_heading }
  if has_name_after_hashes(tokens) { fail Problem.name_after_hashes }
}

// In "##The killer [[spoiler ch 9]]", the mark would hide what follows it, and not the title.
fn is_marked_non_heading(tokens: [Token]) -> Bool {
  tokens.any(token => token is :open(_))
    and tokens.first_where(token => token is :part(part) and part is not :indent(_))
      is some(:part(:text(text) | :filler(text)))
    and unicode.trim(text).starts_with("#")
}

// In "#[[name a]]DidIt", the text before the mark would pass for a heading with no title. So would
// the text before a reference.
fn has_name_after_hashes(tokens: [Token]) -> Bool {
  heading_at = tokens.find_where(token => token is :part(:heading(_))) else return false
  tokens[heading_at + 1..].first_where(token => token is :part(_))
    is some(:part(:name(_, _) | :reference(_)))
}

// Refuses the styles of heading that Markdown has and a guide doesn't. A mark wouldn't hide one,
// and nor would hiding all that's under it.
//
// It keeps what has to be known of the lines above. `quoted_fence` opened a block behind
// `quote_depth` >.
pub type OtherStyles {
  is_under_words: Bool = false,
  quoted_fence: Fence? = none,
  quote_depth: Size = 0,
}

pub fn OtherStyles.new() -> OtherStyles { OtherStyles {} }

// Takes each line of a guide in turn.
pub fn OtherStyles.check(edit self, tokens: [Token], is_in_block: Bool) {
  is_under_words = replace(edit @is_under_words, is_text_with_words(tokens))
  line = as_it_looks(tokens)
  is_lone_mark = line.is_blank() and tokens is not [:part(:blank)]
  if is_in_block or is_lone_mark or @follow_quoted_block(line) { return }
  if is_under_words and is_underline(line.trim()) { fail Problem.underlined_heading }

  (lead, rest) = split_lead(line)
  if not lead.is_blank() and line_reader.read_heading(rest) is some((_, title)) and title != "" {
    // An unmarked "1. # of bells?" is a question with its label.
    if not labels.has_letter_or_digit(lead) or tokens.any(token => token is :open(_)) {
      fail Problem.nested_heading
    }
  }
}

// Returns whether the line is in a quoted block. Such a block ends with its quote.
fn OtherStyles.follow_quoted_block(edit self, line: Str) -> Bool {
  if after_quotes(line, @quote_depth) is some(quoted) and @quoted_fence is not none {
    if quoted.is_blank() { return true }
    if fences.holds(@quoted_fence, quoted) {
      fences.follow(edit @quoted_fence, quoted)
      return true
    }
  }

  (lead, _) = split_lead(line)
  @quoted_fence = none
  @quote_depth = lead.count(">")
  if lead.find_last('>') is some(at) {
    fences.follow(edit @quoted_fence, line[at + 1..].trim_prefix(" "))
  }

  false
}

fn is_text_with_words(tokens: [Token]) -> Bool {
  tokens.any(token => token is :part(:text(_)))
    and not tokens.any(token => token is :part(:heading(_)))
}

// Returns the line as it looks, with a word in place of anything that isn't plain text.
fn as_it_looks(tokens: [Token]) -> Text {
  var line = ""
  for token in tokens {
    line.add(match token {
      :part(:indent(text) | :text(text) | :filler(text) | :ornament(text)) => text
      :part(:heading(_) | :reference(_) | :character(_) | :name(_, _)) => "word"
      :part(:blank) | :open(_) | :close => ""
    })
  }

  typos.as_seen(line)
}

fn is_underline(text: Str) -> Bool {
  text.size >= 3 and (text.bytes.all(c => c == '=') or text.bytes.all(c => c == '-'))
}

// Splits a line after its indent, quote marks, bullets and list numbers.
fn split_lead(line: Str) -> (Str, Str) {
  var rest = line.trim_start()
  while (rest.strip_prefix(">") else rest.strip_prefix("•") else fences.after_bullet(rest))
      is some(after) {
    rest = after.trim_start()
  }

  (line[..line.size - rest.size], rest)
}

fn after_quotes(line: Str, depth: Size) -> Str? {
  var rest = line
  for _ in 0..depth {
    rest = (try rest.trim_start().strip_prefix(">")).trim_prefix(" ")
  }

  rest
}

// A line is read by its text up to the first mark, so marks can make a heading of a line that
// wouldn't be one without them. "#[[spoiler ch 1]]DidIt" is such a line, and so is "# a" in a block
// that "```[[ref ch 1]]" seemed to close. None may end an unclosed mark, or it would show the rest.
//
// This reads the guide a second time, with its marks taken out. The first reading can't tell, since
// one mark on a fence's line changes which of all the later lines it takes to be in a block.
pub fn check_ends_of_unclosed_marks(text: Str, pieces: [Piece], spoilers: [Spoiler]) {
  ending_lines = spoilers
    .filter(spoiler => spoiler.marking is :unclosed(_) | :on_heading(_))
    .filter_map(spoiler => pieces.get(spoiler.to)?.line)
  if ending_lines.is_empty() { return }

  headings = heading_lines_if_unmarked(text)
  if ending_lines.filter(line => not headings.has(line)).min() is some(line) {
    fail Mistake { line, cause: :markup(:heading_made_by_marks) }
  }
}

fn heading_lines_if_unmarked(text: Str) -> Set<Int> {
  var found = Set<Int>(), fence: Fence? = none
  for index, source in line_reader.split_lines(text) {
    line = as_if_unmarked(source)
    if typos.looks_blank(line) { continue }

    rest = line.trim_start()
    indent = line[..line.size - rest.size]
    if not fences.holds(fence, line) and line_reader.read_heading_after(indent, rest) is not none {
      found.add(index + 1)
    }

    fences.follow(edit fence, line)
  }

  found
}

// Leaves out the spoiler marks, and puts a word in place of any other.
fn as_if_unmarked(source: Str) -> Text {
  var line = "", rest = source
  while rest.cut_text("[[") is (before, some(marked))
      and marked.cut_text("]]") is (mark, some(after)) {
    line.add(before)
    if notation.key(mark).cut(' ').0 is not "spoiler" | "/spoiler" { line.add("word") }
    rest = after
  }

  line + rest
}
