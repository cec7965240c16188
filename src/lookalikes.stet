// Refuses the headings that Markdown has and a guide doesn't. A mark wouldn't hide one, and nor
// would hiding all that's under it.
import ./fences { Fence }
import ./labels
import ./line_reader { Token }
import ./mistakes { Problem }
import ./typos

// What has to be known of the lines above. `quoted_fence` opened a block behind `quote_depth` >.
pub type Checker {
  is_under_words: Bool = false,
  quoted_fence: Fence? = none,
  quote_depth: Size = 0,
}

pub fn Checker.new() -> Checker { Checker {} }

// Takes each line of a guide in turn.
pub fn Checker.check(edit self, tokens: [Token], is_in_block: Bool) {
  is_under_words = replace(edit @is_under_words, is_text_with_words(tokens))
  line = without_marks(tokens)
  is_lone_mark = line.is_blank() and tokens is not [:part(:blank)]
  if is_in_block or is_lone_mark or @follow_quoted_block(line) { return }
  if is_under_words and is_underline(line.trim()) { fail Problem.underlined_heading }

  (lead, rest) = split_lead(line)
  if not lead.is_blank() and line_reader.read_heading(rest) is some((_, title)) and title != "" {
    // An unmarked "1. # of bells?" is a question with its label.
    if not labels.has_letter_or_digit(lead) or tokens.any(token => token is :open(_)) {
      fail Problem.nested_heading
    }
  }
}

// Returns whether the line is in a quoted block. Such a block ends with its quote.
fn Checker.follow_quoted_block(edit self, line: Str) -> Bool {
  if after_quotes(line, @quote_depth) is some(quoted) and @quoted_fence is not none {
    if quoted.is_blank() { return true }
    if fences.holds(@quoted_fence, quoted) {
      fences.follow(edit @quoted_fence, quoted)
      return true
    }
  }

  (lead, _) = split_lead(line)
  @quoted_fence = none
  @quote_depth = lead.count(">")
  if lead.find_last('>') is some(at) {
    fences.follow(edit @quoted_fence, line[at + 1..].trim_prefix(" "))
  }

  false
}

fn is_text_with_words(tokens: [Token]) -> Bool {
  tokens.any(token => token is :part(:text(_)))
    and not tokens.any(token => token is :part(:heading(_)))
}

// Returns the line as it looks, with a word in place of anything that isn't plain text.
fn without_marks(tokens: [Token]) -> Text {
  var line = ""
  for token in tokens {
    line.add(match token {
      :part(:indent(text) | :text(text) | :filler(text) | :ornament(text)) => text
      :part(:heading(_) | :reference(_) | :character(_) | :name(_, _)) => "word"
      :part(:blank) | :open(_) | :close => ""
    })
  }

  typos.as_seen(line)
}

fn is_underline(text: Str) -> Bool {
  text.size >= 3 and (text.bytes.all(c => c == '=') or text.bytes.all(c => c == '-'))
}

// Splits a line after its indent, quote marks, bullets and list numbers.
fn split_lead(line: Str) -> (Str, Str) {
  var rest = line.trim_start()
  while (rest.strip_prefix(">") else rest.strip_prefix("•") else fences.after_bullet(rest))
      is some(after) {
    rest = after.trim_start()
  }

  (line[..line.size - rest.size], rest)
}

fn after_quotes(line: Str, depth: Size) -> Str? {
  var rest = line
  for _ in 0..depth {
    rest = (try rest.trim_start().strip_prefix(">")).trim_prefix(" ")
  }

  rest
}
