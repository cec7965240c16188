// Works out which pieces of a guide each mark covers.
import ./book { Point }
import ./markup { Mark, Markup, Opening }
import ./mistakes { Mistake }
import ./pieces { Piece, are_lines, say_the_same }
import ./sections { are_ends, runs_to }

// Hides the pieces in from..to until the reader has passed the point.
pub data Spoiler { point: Point, from: Size, to: Size, marking: Marking }

// How a spoiler was written, with the lines of its marks.
pub type Marking =
  | closed(opening_line: Int, closing_line: Int)
  | unclosed(line: Int)
  | on_heading(line: Int)  // It hides the section, whether or not it's closed.
  | character_from         // A character's `from` has no spoiler mark.

pub fn Spoiler.add_mark_lines(self, edit lines: Set<Int>) {
  claim every line: Int {
    lines.has(line) == ((old lines).has(line) or has_mark_on(self, line))
  }

  match @marking {
    :closed(opening_line, closing_line) => lines.extend([opening_line, closing_line])
    :unclosed(line) | :on_heading(line) => lines.extend([line])
    :character_from => {}
  }
}

// Returns a spoiler for each opening mark.
pub fn pair_marks(marked: Markup) -> List<Spoiler> {
  claim if succeeds { are_spoilers_of_marks(result, marked) }

  section_ends = sections.ends(marked.pieces)
  limits = find_limits(marked, section_ends)
  closers = find_closers(marked.marks, limits)
  var spoilers = List<Spoiler>()
  for index, mark in marked.marks {
    invariant every done in 0..index {
      if marked.marks[done] is :open(_) {
        any spoiler in spoilers { is_spoiler_of(spoiler, marked, closers, done) }
      }
    }

    invariant every spoiler in spoilers {
      any done in 0..index { is_spoiler_of(spoiler, marked, closers, done) }
    }

    :open(opening) = mark else continue
    var spoiler = Spoiler {
      point: opening.point,
      from: opening.at,
      to: limits[index],
      marking: :unclosed(opening.line),
    }

    if opening.is_on_heading {
      spoiler.marking = :on_heading(opening.line)
    } else if closers[index] is some(closer) and marked.marks[closer] is :close(closing) {
      spoiler.to = end_if_closed(marked.pieces, section_ends, opening.at, closing.at)
      spoiler.marking = :closed(opening.line, closing.line)
    }

    spoilers.push(spoiler)
  }

  spoilers
}

// Returns how far each opening mark reaches if it's never closed.
fn find_limits(marked: Markup, section_ends: [Size]) -> List<Size> {
  proved require are_ends(section_ends, marked.pieces)
  claim are_limits(result, marked)

  var limits = List<Size>()
  for mark in marked.marks {
    limits.push(
      if mark is :open(opening) { end_if_unclosed(marked.pieces, section_ends, opening) } else { 0 }
    )
  }

  limits
}

// Returns, for each opening mark, the index of the mark that closes it. A mark can't be closed
// outside its section. If it could, one forgotten closing mark might pair the others up wrongly,
// and show the sections between them. Nor is it passed over, which would cut its passage short.
fn find_closers(marks: [Mark], limits: [Size]) -> List<Size?> {
  require limits.size == marks.size
  claim if succeeds { are_paired(marks, limits, result) }

  var closers: List<Size?> = marks.map(_ => none), open = List<Size>()
  for index, mark in marks {
    invariant every each in open {
      each < index and marks[each] is :open(_) and closers[each] is none
    }

    invariant every each in 0..index {
      if marks[each] is :open(_) and closers[each] is none { open.has(each) }
    }

    invariant open.size == depth(marks, index)
    invariant every below, each in open {
      depth(marks, each) == below
        and every between in each + 1..index + 1 { depth(marks, between) > below }
    }

    invariant every each in 0..marks.size {
      if closers[each] is some(closer) {
        closer < index and is_latest_open(marks, limits, closers, each, closer)
      }
    }

    invariant every closer in 0..index {
      if marks[closer] is :close(_) {
        any each in 0..closer { closers[each] == closer }
      }
    }

    :close(closing) = mark else {
      open.push(index)
      continue
    }

    latest = open.pop() else fail Mistake { line: closing.line, cause: :markup(:nothing_to_close) }
    if closing.at > limits[latest] {
      fail Mistake { line: closing.line, cause: :markup(:closed_too_late) }
    }

    if closing.fence_at is some(fence) and marks[latest] is :open(opening) and opening.at <= fence {
      fail Mistake { line: closing.line, cause: :markup(:closed_in_block) }
    }

    closers[latest] = index
  }

  closers
}

fn end_if_unclosed(pieces: [Piece], section_ends: [Size], opening: Opening) -> Size {
  proved require are_ends(section_ends, pieces)
  claim is_limit(result, pieces, opening)

  own_end = if opening.is_on_heading or opening.at == 0 { 0 } else { section_ends[opening.at - 1] }
  written_at = if opening.takes_label { opening.at + 1 } else { opening.at }
  for at in written_at..pieces.size {
    if not pieces[at].part.is_space() { return max(own_end, section_ends[at]) }
  }

  pieces.size
}

fn end_if_closed(pieces: [Piece], section_ends: [Size], from: Size, closed_at: Size) -> Size {
  proved require are_ends(section_ends, pieces)
  claim every later in 0..pieces.size {
    (later < result) == reaches_if_closed(pieces, from, closed_at, later)
  }

  var end = closed_at
  for at in from..closed_at {
    invariant every later in 0..pieces.size {
      (later < end)
        == (later < closed_at or any inside in from..at { takes_along(pieces, inside, later) })
    }

    if pieces[at].part is :heading(_) { end = max(end, section_ends[at]) }
    if pieces[at].part is :character(_) { end = max(end, line_end(pieces, at)) }
  }

  end
}

fn line_end(pieces: [Piece], at: Size) -> Size {
  require at < pieces.size
  claim every later in 0..pieces.size { (later < result) == line_runs_to(pieces, at, later) }

  for next in at..pieces.size {
    if pieces[next].line != pieces[at].line { return next }
  }

  pieces.size
}

// Returns a spoiler for each character's line that has a `from`.
pub fn character_spoilers(pieces: [Piece]) -> List<Spoiler> {
  claim are_spoilers_of_characters(result, pieces, pieces.size)

  var spoilers = List<Spoiler>()
  for at, piece in pieces {
    if piece.part is :character(character) and character.from is some(point) {
      spoilers.push(Spoiler { point, from: at, to: line_end(pieces, at), marking: :character_from })
    }
  }

  spoilers
}

// However the other marks pair up, nothing shows between a mark and the end of its section unless
// a closing mark comes first.
pub proof fn a_forgotten_closing_mark_shows_nothing(
  spoilers: [Spoiler],
  marked: Markup,
  index: Size,
  later: Size,
) {
  require are_spoilers_of_marks(spoilers, marked)
  require index < marked.marks.size, later < marked.pieces.size
  require every mark in marked.marks[index..] {
    if mark is :close(closing) { later < closing.at }
  }

  claim if marked.marks[index] is :open(opening)
      and not opening.is_on_heading
      and opening.at <= later
      and runs_to(marked.pieces, opening.at - 1, later) {
    any spoiler in spoilers {
      spoiler.point == opening.point and spoiler.from <= later < spoiler.to
    }
  }
}

// Whatever marks are around it, all of a passage that's marked at both ends waits for its point.
pub proof fn a_passage_is_hidden_from_end_to_end(
  spoilers: [Spoiler],
  marked: Markup,
  opener: Size,
  closer: Size,
  later: Size,
) {
  require are_spoilers_of_marks(spoilers, marked)
  require are_ends_of_passage(marked.marks, opener, closer), later < marked.pieces.size
  claim if marked.marks[opener] is :open(opening)
      and marked.marks[closer] is :close(closing)
      and opening.at <= later < closing.at {
    any spoiler in spoilers {
      spoiler.point == opening.point and spoiler.from <= later < spoiler.to
    }
  }
}

// Wherever it's closed, a mark on a heading's line hides the heading and all of its section.
pub proof fn a_mark_on_a_heading_hides_its_section(
  spoilers: [Spoiler],
  marked: Markup,
  index: Size,
  later: Size,
) {
  require are_spoilers_of_marks(spoilers, marked)
  require index < marked.marks.size, later < marked.pieces.size
  require markup.are_labels_wordless(marked.marks, marked.pieces)
  claim if marked.marks[index] is :open(opening)
      and opening.is_on_heading
      and opening.at <= later
      and marked.pieces[opening.at].part is :heading(_)
      and runs_to(marked.pieces, opening.at, later) {
    any spoiler in spoilers {
      spoiler.point == opening.point and spoiler.from <= later < spoiler.to
    }
  }
}

// Whether the passage opens or closes on this line.
pub spec fn has_mark_on(spoiler: Spoiler, line: Int) -> Bool {
  match spoiler.marking {
    :closed(first, last) => line == first or line == last
    :unclosed(only) | :on_heading(only) => line == only
    :character_from => false
  }
}

// An unclosed mark reaches through the rest of the section that it's in. If it's on a heading or
// just above one, it reaches through that heading's section.
spec fn reaches_if_unclosed(pieces: [Piece], opening: Opening, later: Int) -> Bool {
  (not opening.is_on_heading and opening.at > 0 and runs_to(pieces, opening.at - 1, later))
    or every first in 0..pieces.size {
      if is_first_after(pieces, opening, first) { runs_to(pieces, first, later) }
    }
}

// Whether this is the first piece after the mark that isn't just space.
spec fn is_first_after(pieces: [Piece], opening: Opening, first: Int) -> Bool {
  from = opening.at + if opening.takes_label { 1 } else { 0 }
  from <= first < pieces.size
    and not pieces[first].part.is_space()
    and every at in from..first { pieces[at].part.is_space() }
}

spec fn reaches_if_closed(pieces: [Piece], from: Int, closed_at: Int, later: Int) -> Bool {
  later < closed_at or any inside in from..closed_at { takes_along(pieces, inside, later) }
}

// A hidden heading takes its whole section with it, and a hidden character their description.
pub spec fn takes_along(pieces: [Piece], at: Int, later: Int) -> Bool {
  0 <= at < pieces.size and match pieces[at].part {
    :heading(_) => runs_to(pieces, at, later)
    :character(_) => line_runs_to(pieces, at, later)
    else => false
  }
}

spec fn line_runs_to(pieces: [Piece], at: Int, later: Int) -> Bool {
  0 <= at
    and later < pieces.size
    and every between in at..later + 1 { pieces[between].line == pieces[at].line }
}

spec fn is_limit(limit: Int, pieces: [Piece], opening: Opening) -> Bool {
  limit <= pieces.size and every later in 0..pieces.size {
    (later < limit) == reaches_if_unclosed(pieces, opening, later)
  }
}

spec fn are_limits(limits: [Size], marked: Markup) -> Bool {
  limits.size == marked.marks.size and every index, mark in marked.marks {
    if mark is :open(opening) { is_limit(limits[index], marked.pieces, opening) }
  }
}

// Whether these two marks match as brackets do, whatever headings lie between them.
spec fn are_ends_of_passage(marks: [Mark], opener: Int, closer: Int) -> Bool {
  0 <= opener < closer < marks.size
    and marks[opener] is :open(_)
    and marks[closer] is :close(_)
    and depth(marks, closer + 1) == depth(marks, opener)
    and every between in opener + 1..closer + 1 { depth(marks, between) > depth(marks, opener) }
}

// How many more of the first `count` marks open than close.
spec fn depth(marks: [Mark], count: Int) -> Int {
  if count <= 0 or count > marks.size { return 0 }
  depth(marks, count - 1) + if marks[count - 1] is :open(_) { 1 } else { -1 }
}

// Each closing mark closes the latest mark that's still open.
spec fn are_paired(marks: [Mark], limits: [Size], closers: [Size?]) -> Bool {
  limits.size == marks.size and closers.size == marks.size and every index in 0..marks.size {
    (if marks[index] is :close(_) {
      any opener in 0..index { closers[opener] == index }
    })
      and if closers[index] is some(closer) {
        is_latest_open(marks, limits, closers, index, closer)
      }
  }
}

// The closing mark is within the opening one's reach, and each mark between them has been closed.
spec fn is_latest_open(
  marks: [Mark],
  limits: [Size],
  closers: [Size?],
  opener: Int,
  closer: Int,
) -> Bool {
  0 <= opener < closer < marks.size == closers.size
    and are_ends_of_passage(marks, opener, closer)
    and marks[closer] is :close(closing)
    and closing.at <= limits[opener]
    and every inner in opener + 1..closer {
      if marks[inner] is :open(_) { closers[inner] is some(own) and own < closer }
    }
}

spec fn is_spoiler_of(spoiler: Spoiler, marked: Markup, closers: [Size?], index: Int) -> Bool {
  0 <= index < marked.marks.size == closers.size
    and marked.marks[index] is :open(opening)
    and spoiler.point == opening.point
    and spoiler.from == opening.at
    and (if opening.is_on_heading {
      spoiler.marking == :on_heading(opening.line)
    } else if closers[index] is some(own) and marked.marks.get(own) is some(:close(end)) {
      spoiler.marking == :closed(opening.line, end.line)
    } else {
      spoiler.marking == :unclosed(opening.line)
    })
    and every later in 0..marked.pieces.size {
      (later < spoiler.to)
        == if not opening.is_on_heading
            and closers[index] is some(closer)
            and marked.marks.get(closer) is some(:close(closing)) {
              reaches_if_closed(marked.pieces, opening.at, closing.at, later)
            } else {
              reaches_if_unclosed(marked.pieces, opening, later)
            }
    }
}

// Each opening mark has its spoiler, and there are no others.
spec fn follow_marks(spoilers: [Spoiler], marked: Markup, closers: [Size?]) -> Bool {
  (every index in 0..marked.marks.size {
    if marked.marks[index] is :open(_) {
      any spoiler in spoilers { is_spoiler_of(spoiler, marked, closers, index) }
    }
  })
    and every spoiler in spoilers {
      any index in 0..marked.marks.size { is_spoiler_of(spoiler, marked, closers, index) }
    }
}

pub spec fn are_spoilers_of_marks(spoilers: [Spoiler], marked: Markup) -> Bool {
  any limits: List<Size> {
    are_limits(limits, marked) and any closers: List<Size?> {
      are_paired(marked.marks, limits, closers) and follow_marks(spoilers, marked, closers)
    }
  }
}

spec fn is_spoiler_of_character(spoiler: Spoiler, pieces: [Piece]) -> Bool {
  spoiler.from < pieces.size
    and pieces[spoiler.from].part is :character(character)
    and character.from == spoiler.point
    and spoiler.marking is :character_from
    and every later in 0..pieces.size {
      (later < spoiler.to) == line_runs_to(pieces, spoiler.from, later)
    }
}

// Each `from` among the first `count` pieces has its spoiler, and there are no others.
pub spec fn are_spoilers_of_characters(spoilers: [Spoiler], pieces: [Piece], count: Int) -> Bool {
  count <= pieces.size
    and (every spoiler in spoilers { is_spoiler_of_character(spoiler, pieces) })
    and every at in 0..count {
      if pieces[at].part is :character(character) and character.from is not none {
        any spoiler in spoilers { spoiler.from == at }
      }
    }
}

// No spoiler hides a heading and shows some of its section, or a character and not the description.
pub spec fn leave_no_orphans(spoilers: [Spoiler], pieces: [Piece]) -> Bool {
  every spoiler in spoilers {
    every at in spoiler.from..spoiler.to {
      every later in at..pieces.size {
        if takes_along(pieces, at, later) { later < spoiler.to }
      }
    }
  }
}

pub proof fn marks_leave_no_orphans(spoilers: [Spoiler], marked: Markup) {
  require are_lines(marked.pieces), markup.are_labels_wordless(marked.marks, marked.pieces)
  require are_spoilers_of_marks(spoilers, marked)
  claim leave_no_orphans(spoilers, marked.pieces)
}

pub proof fn notes_make_no_orphans(spoilers: [Spoiler], before: [Piece], after: [Piece]) {
  require say_the_same(before, after), leave_no_orphans(spoilers, before)
  claim leave_no_orphans(spoilers, after)
}
