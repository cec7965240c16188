// Works out which sections of a trimmed guide are left, and lists them.
import ./lines { Line, are_in_order }
import ./pieces { Level }

// Leaves out each section that has nothing left to read, since its heading would be a trace.
pub fn drop_emptied_sections(all_lines: [Line]) -> List<Line> {
  proved require are_in_order(all_lines)
  claim every line in result {
    all_lines.has(line) and if line.kind is :heading(_) { is_wanted(line, all_lines) }
  }

  claim every line in all_lines {
    if is_wanted(line, all_lines) { result.has(line) }
  }

  has_content = find_content(all_lines)

  var kept = List<Line>(), is_in_kept_section = true
  for at, line in all_lines {
    invariant is_in_kept_section or any heading in 0..at {
      all_lines[heading].kind is :heading(_)
        and not has_content[heading]
        and is_open(all_lines, heading, at)
    }

    if line.kind is :heading(_) { is_in_kept_section = has_content[at] }
    if is_in_kept_section { kept.push(line) }
  }

  kept
}

// Says for each heading's line whether its section or any below it has something to read.
fn find_content(all_lines: [Line]) -> List<Bool> {
  claim result.size == all_lines.size
  claim every at in 0..all_lines.size { result[at] == has_reading(all_lines, at, all_lines.size) }

  var has_content = List.filled(all_lines.size, false), path = List<(Level, Size)>()
  for at, line in all_lines {
    // `path` has just the headings whose sections are still open.
    invariant is_path(path, all_lines, at)

    if line.kind is :heading(heading) {
      path.retain(((level, _)) => level < heading.level)
      path.push((heading.level, at))
    }

    prove is_path(path, all_lines, at + 1)
    is_content = match line.kind {
      :heading(heading) => heading.role is not :introduces
      :prose => true
      :blank | :character(_) | :ornament => false
    }

    if is_content {
      spec before = has_content
      for done, (_, heading_at) in path {
        invariant every heading in 0..all_lines.size {
          has_content[heading]
            == (before[heading] or any step in 0..done { path[step].1 == heading })
        }

        has_content[heading_at] = true
      }
    }
  }

  has_content
}

// Returns a nested list of the headings.
pub fn contents(kept: [Line]) -> List<Text> {
  spec listed = kept.filter(line => line.kind is :heading(_))
  claim result.size == listed.size
  claim every at, line in listed { is_entry(result[at], line) }

  var entries = List<Text>(), path = List<Level>()
  for line in kept {
    if line.kind is :heading(heading) {
      path.retain(level => level < heading.level)
      entries.push("  ".repeat(path.size) + "- {without_closing_run(line.text)}")
      path.push(heading.level)
    }
  }

  entries
}

// In "## The town ##", the last two # close the heading. The one in "C#" is part of its title.
fn without_closing_run(text: Str) -> Str {
  // The claim on the contents calls this, and would be silent on any words that it left out.
  claim appears_at(text, result, 0)
  claim every at in result.size..text.size { text[at] == '#' or text[at].is_space() }

  before = text.trim_end_chars("#")
  if before.bytes.last() is none | some(' ' | '\t') { before.trim_end() } else { text }
}

pub spec fn is_entry(entry: [u8], line: Line) -> Bool {
  title = without_closing_run(line.text)
  appears_at(entry, title, entry.size - title.size)
}

// Prose is always printed, and a heading is if there's something to read in its section.
pub spec fn is_wanted(line: Line, all_lines: [Line]) -> Bool {
  line.kind is :prose
    or (line.kind is :heading(_)
      and any below in all_lines { is_reading(below) and is_under(below, line, all_lines) })
}

pub spec fn is_under(below: Line, heading: Line, all_lines: [Line]) -> Bool {
  heading.number <= below.number and every other in all_lines {
    if heading.number < other.number <= below.number { not ends_section(other, heading) }
  }
}

pub spec fn is_reading(line: Line) -> Bool {
  line.kind is :prose or (line.kind is :heading(heading) and heading.role is not :introduces)
}

spec fn ends_section(line: Line, of: Line) -> Bool {
  line.kind is :heading(one) and of.kind is :heading(other) and one.level <= other.level
}

// Whether the section of the heading at this index runs through the first `count` lines.
spec fn is_open(all_lines: [Line], heading: Int, count: Int) -> Bool {
  0 <= heading < count <= all_lines.size
    and all_lines[heading].kind is :heading(_)
    and every at in heading + 1..count { not ends_section(all_lines[at], all_lines[heading]) }
}

spec fn has_reading(all_lines: [Line], heading: Int, count: Int) -> Bool {
  any at in 0..min(count, all_lines.size) {
    is_reading(all_lines[at]) and is_open(all_lines, heading, at + 1)
  }
}

spec fn is_path(path: [(Level, Size)], all_lines: [Line], count: Int) -> Bool {
  (every step in path {
    is_open(all_lines, step.1, count)
      and all_lines[step.1].kind is :heading(heading)
      and heading.level == step.0
  })
    and every at in 0..count {
      if is_open(all_lines, at, count) {
        any step in path { step.1 == at }
      }
    }
}
