// Works out which sections of a trimmed guide are left, and lists them.
import ./lines { Line }
import ./markup { Level }

// Leaves out each section that has nothing left to read, since its heading would be a trace.
pub fn drop_emptied_sections(all_lines: [Line]) -> List<Line> {
  has_content = find_content(all_lines)
  var kept = List<Line>(), is_in_kept_section = true
  for at, line in all_lines {
    if line.kind is :heading(_) { is_in_kept_section = has_content[at] }
    if is_in_kept_section { kept.push(line) }
  }

  kept
}

// Says for each heading's line whether its section or any below it has something to read.
fn find_content(all_lines: [Line]) -> List<Bool> {
  var has_content = List.filled(all_lines.size, false), path = List<(Level, Size)>()
  for at, line in all_lines {
    if line.kind is :heading(heading) {
      path.retain(((level, _)) => level < heading.level)
      path.push((heading.level, at))
    }

    is_content = match line.kind {
      :heading(heading) => heading.role is not :label
      :prose => true
      :blank | :character(_) | :ornament => false
    }

    if is_content {
      for (_, heading_at) in path { has_content[heading_at] = true }
    }
  }

  has_content
}

// Returns a nested list of the headings, apart from the guide's title.
pub fn contents(kept: [Line]) -> List<Text> {
  var entries = List<Text>(), path = List<Level>()
  for line in kept {
    if line.kind is :heading(heading) and heading.role is not :title {
      path.retain(level => level < heading.level)
      entries.push("  ".repeat(path.size) + "- {line.text}")
      path.push(heading.level)
    }
  }

  entries
}
