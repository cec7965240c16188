// Works out which sections of a handout are different from the last time that it was printed.
import ./lines { Line }

pub table Tag | suffix: Str {
  unchanged   | ""
  new         | " *(new)*"
  changed     | " *(changed)*"
}

// Returns a tag for each heading in `body`. A heading is known by its line in the guide, since its
// words may change, or be the same as another's.
pub fn tags(body: [Line], last_time: [Line]) -> List<Tag> {
  var printed_at = Map<Int, Size>()
  for at, line in last_time {
    if line.kind is :heading(_) { printed_at[line.number] = at }
  }

  var found = List<Tag>()
  for at, line in body {
    if line.kind is not :heading(_) { continue }
    found.push(match printed_at.get(line.number) {
      none => :new
      some(was_at) if own_text(body, at) != own_text(last_time, was_at) => :changed
      some(_) => :unchanged
    })
  }

  found
}

// Returns the heading at this index and the lines down to the next one, less those that are blank.
fn own_text(body: [Line], at: Size) -> List<Text> {
  var end = at + 1
  while end < body.size and body[end].kind is not :heading(_) { end += 1 }
  body[at..end].filter(line => line.kind is not :blank).map(line => line.text)
}
