// A line is read by its text up to the first mark, so marks can make a heading of a line that
// wouldn't be one without them. "#[[spoiler ch 1]]DidIt" is such a line, and so is "# a" in a block
// that "```[[ref ch 1]]" seemed to close. None may end an unclosed mark, or it would show the rest.
import ./fences { Fence }
import ./line_reader
import ./mistakes { Mistake }
import ./notation
import ./passages { Spoiler }
import ./pieces { Piece }
import ./typos

pub fn check(text: Str, pieces: [Piece], spoilers: [Spoiler]) {
  ending_lines = spoilers
    .filter(spoiler => spoiler.marking is :unclosed(_) | :on_heading(_))
    .filter_map(spoiler => pieces.get(spoiler.to)?.line)
  if ending_lines.is_empty() { return }

  headings = true_heading_lines(text)
  if ending_lines.filter(line => not headings.has(line)).min() is some(line) {
    fail Mistake { line, cause: :markup(:false_heading) }
  }
}

fn true_heading_lines(text: Str) -> Set<Int> {
  var found = Set<Int>(), fence: Fence? = none
  for index, source in line_reader.split_lines(text) {
    line = without_marks(source)
    if typos.looks_blank(line) { continue }

    rest = line.trim_start()
    indent = line[..line.size - rest.size]
    if not fences.holds(fence, line) and line_reader.read_heading_after(indent, rest) is not none {
      found.add(index + 1)
    }

    fences.follow(edit fence, line)
  }

  found
}

// Leaves out the spoiler marks, and puts a word in place of any other.
fn without_marks(source: Str) -> Text {
  var line = "", rest = source
  while rest.cut_text("[[") is (before, some(marked))
      and marked.cut_text("]]") is (mark, some(after)) {
    line.add(before)
    if notation.key(mark).cut(' ').0 is not "spoiler" | "/spoiler" { line.add("word") }
    rest = after
  }

  line + rest
}
