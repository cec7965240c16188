// Follows Markdown's blocks of verbatim text, in which a line that begins with # isn't a heading.

// The ``` or ~~~ that opened a block. A nested one comes after a bullet, or is too far in to be
// outside a list or indented text.
pub type Fence { marks: Text, column: Size, is_nested: Bool }

const deep_indent = 4

// Opens or closes a block at this line, which isn't blank.
pub fn follow(edit fence: Fence?, line: Str) {
  if not holds(fence, line) {
    fence = read_opening(line)
  } else if fence is some(open) and open.is_closed_by(line) {
    fence = none
  }
}

// Whether the line is in the block. A nested block ends at any line that isn't indented.
pub fn holds(fence: Fence?, line: Str) -> Bool {
  fence is some(open) and (not open.is_nested or line.get(0) is some(' ' | '\t'))
}

// What one line does to the blocks.
pub table Step  | is_fence: Bool | is_in_block: Bool {
  stays_outside | false          | false
  opens         | true           | false
  stays_inside  | false          | true
  closes        | true           | true
  falls_out     | false          | false  // It isn't indented, so it ends a nested block.
}

// Takes the block that was open before the line, and the one that's open after it.
pub fn step_of(line: Str, before: Fence?, after: Fence?) -> Step {
  if holds(before, line) {
    return if after is none { :closes } else { :stays_inside }
  }

  if after == before { return :stays_outside }
  if after is none { :falls_out } else { :opens }
}

fn read_opening(line: Str) -> Fence? {
  var text = line.trim_start()
  while after_bullet(text) is some(rest) { text = rest }

  label = if text.starts_with("`") {
    text.trim_start_chars("`")
  } else {
    text.trim_start_chars("~")
  }

  marks = text[..text.size - label.size]
  if marks.size < 3 or (marks.has('`') and label.has('`')) { return none }

  column = column_of(text, line)
  Fence { marks, column, is_nested: column >= deep_indent or text != line.trim_start() }
}

const digits = ascii_set("0123456789")
const gaps = ascii_set(" \t")

pub fn after_bullet(text: Str) -> Str? {
  gap = try text.find_in(gaps)
  word = text[..gap]
  is_number = word.size > 1 and word.trim_start_chars(digits) is "." | ")"
  if is_number or word is "-" | "+" | "*" { text[gap..].trim_start() } else { none }
}

fn Fence.is_closed_by(self, line: Str) -> Bool {
  text = line.trim_start()
  text.starts_with(@marks)
    and text.trim_end().bytes.all(mark => @marks.has(mark))
    and column_of(text, line) < @column + deep_indent
}

// Returns how far in the end of a line begins.
fn column_of(end: Str, line: Str) -> Size {
  line[..line.size - end.size].replace("\t", " ".repeat(deep_indent)).size
}

// Returns the line that has to come before a heading to end this block, if it needs one.
pub fn Fence.closer(self) -> Text? {
  if @is_nested { none } else { " ".repeat(@column) + @marks }
}
