// Works out which sections of a handout are different from the last time that it was printed.
import ./ink { shows }
import ./lines { Line }

pub table Tag | suffix: Str {
  unchanged   | ""
  new         | " *(new)*"
  changed     | " *(changed)*"
}

// Tags the contents in `page`, which has an entry for each heading in `body` from `first_entry` on.
pub fn add_tags(
  take page: List<Line>,
  first_entry: Int,
  body: [Line],
  last_time: [Line],
) -> List<Line> {
  claim is_tagged(result, old page, first_entry, body, last_time)
  claim result.size == (old page).size and every at, line in old page {
    result[at] == line or (result[at].kind == line.kind and shows(result[at].text, line.text))
  }

  for index, tag in tags(body, last_time) {
    ink.add(edit page[first_entry + index].text, tag.suffix)
  }

  page
}

// Returns a tag for each heading in `body`. A heading is known by its line in the guide, since its
// words may change, or be the same as another's.
fn tags(body: [Line], last_time: [Line]) -> List<Tag> {
  claim result.size == headings_in(body, body.size).size
  claim every index, at in headings_in(body, body.size) {
    is_tag(result[index], body, at, last_time)
  }

  var printed_at = Map<Int, Size>()
  for at, line in last_time {
    invariant every number, was_at in printed_at {
      was_at < at and last_time[was_at].kind is :heading(_) and last_time[was_at].number == number
    }

    invariant every done in 0..at {
      if last_time[done].kind is :heading(_) { printed_at.has(last_time[done].number) }
    }

    if line.kind is :heading(_) { printed_at[line.number] = at }
  }

  var found = List<Tag>()
  for at, line in body {
    invariant found.size == headings_in(body, at).size
    invariant every index, done in headings_in(body, at) {
      is_tag(found[index], body, done, last_time)
    }

    if line.kind is not :heading(_) { continue }
    found.push(match printed_at.get(line.number) {
      none => :new
      some(was_at) if own_text(body, at) != own_text(last_time, was_at) => :changed
      some(_) => :unchanged
    })
  }

  found
}

// Returns the heading at this index and the lines down to the next one, less those that are blank.
fn own_text(body: [Line], at: Size) -> List<Text> {
  proved require at < body.size
  claim result == text_under(body, at)

  var end = at + 1
  while end < body.size and body[end].kind is not :heading(_) { end += 1 }

  body[at..end].filter(line => line.kind is not :blank).map(line => line.text)
}

// A reader who skips an untagged section misses nothing: each line was under it last time.
pub proof fn an_untagged_section_has_no_new_line(
  body: [Line],
  last_time: [Line],
  heading: Size,
  at: Size,
) {
  require is_tag(:unchanged, body, heading, last_time), is_own_line(body, heading, at)
  claim any was_heading, line in last_time {
    is_same_heading(line, body[heading]) and any was_at in 0..last_time.size {
      is_own_line(last_time, was_heading, was_at) and last_time[was_at].text == body[at].text
    }
  }

  prove text_under(body, heading).has(body[at].text)
}

// Each heading's entry has gained the right tag, and nothing else is different.
pub spec fn is_tagged(
  page: [Line],
  plain: [Line],
  first_entry: Int,
  body: [Line],
  last_time: [Line],
) -> Bool {
  opaque
  page.size == plain.size and every index, line in plain {
    match headings_in(body, body.size).get(index - first_entry) {
      none => page[index] == line
      some(at) => page[index].kind == line.kind and any tag: Tag {
        is_tag(tag, body, at, last_time)
          and page[index].text.bytes == line.text.bytes + tag.suffix.bytes
      }
    }
  }
}

spec fn is_own_line(body: [Line], heading: Int, at: Int) -> Bool {
  0 <= heading <= at < body.size
    and body[at].kind is not :blank
    and every between in heading + 1..at + 1 { body[between].kind is not :heading(_) }
}

// The indexes of the headings among the first `count` lines.
spec fn headings_in(body: [Line], count: Int) -> [Int] {
  claim if 0 <= count <= body.size {
    result.size == body[..count].filter(line => line.kind is :heading(_)).size
  }

  line = body.get(count - 1) else return []
  earlier = headings_in(body, count - 1)
  if line.kind is :heading(_) { earlier + [count - 1] } else { earlier }
}

// A heading is new if it wasn't printed last time, and otherwise changed if it reads differently.
spec fn is_tag(tag: Tag, body: [Line], at: Int, last_time: [Line]) -> Bool {
  opaque
  heading = body.get(at) else return false
  if tag is :new {
    return every line in last_time { not is_same_heading(line, heading) }
  }

  any was_at, line in last_time {
    is_same_heading(line, heading)
      and (tag is :changed) == (text_under(body, at) != text_under(last_time, was_at))
  }
}

spec fn is_same_heading(line: Line, heading: Line) -> Bool {
  line.kind is :heading(_) and line.number == heading.number
}

spec fn text_under(body: [Line], at: Int) -> [Text] {
  opaque
  if not 0 <= at < body.size { return [] }
  body[at..next_heading(body, at + 1)]
    .filter(line => line.kind is not :blank)
    .map(line => line.text)
}

// The first heading of any level from this index on, or else the end.
spec fn next_heading(body: [Line], from: Int) -> Int {
  claim if 0 <= from <= body.size {
    from <= result <= body.size
      and (result == body.size or body[result].kind is :heading(_))
      and every at in from..result { body[at].kind is not :heading(_) }
  }

  decreases body.size - from

  line = body.get(from) else return body.size
  if line.kind is :heading(_) { from } else { next_heading(body, from + 1) }
}
