// Rough drafts: generated guides with marks, labels and fences wherever the program accepts them.
// No model says what they should print, so these tests compare one handout with another.
import ./book { Reader }
import ./fences { Fence }
import ./guide
import ./handout
import ./helpers { has_two_dates, indexes, mistake_in, word }
import ./journey { Secret, handout_at_stop, stops }
import ./lookup
import ./samples { sample_book }

type Id = a | b | c

table Name | written: Str {
  ann      | "ANN"
  bob      | "BOB"
  cy       | "CY"
}

table Sign | written: Str {
  space    | " "
  stop     | "."
  comma    | ", "
  left     | "("
  right    | ")"
  star     | "*"
  label    | "1. "
}

type Bit = word | sign(Sign) | reference | name(Id) | answer(Secret) | passage(Secret)
type Bits = List<Bit> where it.size <= 3

type Lead = nothing | indent | bullet | rule | character(Id, Name, Secret?)

// A line that can go in a passage without changing where the passage ends.
type Inner = line(Lead, Bits) | block(Bits) | subheading(Bits)
type Inners = List<Inner> where it.size <= 3

// A twist is a passage in two versions, one for each of two novels that end differently.
type Span = bit(Bit) | open(Secret) | close | twist(Secret, Bits, Bits)
type Spans = List<Span> where it.size <= 4

type Level = Int where 1 <= it <= 4
type Marking = closed | unclosed | on_heading

type Row =
  | blank
  | fence
  | line(Lead, Spans)
  | heading(Level, Spans)
  | twist(Marking, Secret, Inners, Inners)

pub type Draft { rows: Rows }
type Rows = List<Row> where it.size <= 10

// Writes a draft, with the second version of each twist whose secret is in `changed`.
type Writer { changed: List<Secret>, source: Text = "", words: List<Text> = [] }

// Every ID has a character, so that any line can name it.
const appendix = """

  # Appendix
  [[character a from end: ANN]]
  [[character b from end: BOB]]
  [[character c from end: CY]]
  """

fn Writer.whole(self) -> Text { @source + appendix }

fn Writer.is_accepted(self) -> Bool { mistake_in(@whole()) is none }

fn Writer.keep(edit self, text: Str) -> Text {
  @words.push(text)
  text
}

fn Writer.new_word(edit self) -> Text { @keep(word(@words.size)) }

// Both versions are always written, so that the words after them are the same in both guides.
fn Writer.choose(self, secret: Secret, versions: (Text, Text)) -> Text {
  if @changed.has(secret) { versions.1 } else { versions.0 }
}

fn marked(secret: Secret, text: Str) -> Text { "[[spoiler {secret.point}]]{text}[[/spoiler]]" }

fn Writer.bits(edit self, bits: [Bit]) -> Text {
  var text = ""
  for bit in bits {
    text += match bit {
      :word => @new_word()
      :sign(sign) => "{sign.written}"
      :reference => "[[ref paperback 21-40]]"
      :name(id) => "[[name {id}]]"
      :answer(secret) => marked(secret, @keep("{7000 + @words.size}."))
      :passage(secret) => marked(secret, @new_word())
    }
  }

  text
}

fn Lead.written(self) -> Text {
  match self {
    :nothing => ""
    :indent => "  "
    :bullet => "- "
    :rule => "---"
    :character(id, name, secret) =>
      "[[character {id}{secret.map(it => " from {it.point}") else ""}: {name.written}]] "
  }
}

fn Writer.spans(edit self, spans: [Span]) -> Text {
  var text = ""
  for span in spans {
    text += match span {
      :bit(bit) => @bits([bit])
      :open(secret) => "[[spoiler {secret.point}]]"
      :close => "[[/spoiler]]"
      :twist(secret, first, second) => {
        versions = (@new_word() + @bits(first), @new_word() + @bits(second))
        marked(secret, @choose(secret, versions))
      }
    }
  }

  text
}

fn Writer.twist(edit self, marking: Marking, secret: Secret, lines: [Inner]) -> Text {
  var text = "{@new_word()}\n"
  for line in lines {
    text += match line {
      :line(:rule, bits) => "\n---{@bits(bits)}\n\n"  // Directly under words, it'd be an underline.
      :line(lead, bits) => "{lead.written()}{@bits(bits)}\n\n"
      :block(bits) => "~~~text\n## {@new_word()}\n{@bits(bits)}\n~~~\n"
      :subheading(bits) => if marking is :on_heading { "### {@bits(bits)}\n" } else { "" }
    }
  }

  match marking {
    :closed => marked(secret, "\n{text}")
    :unclosed => "[[spoiler {secret.point}]]\n{text}"
    :on_heading => "## [[spoiler {secret.point}]]{text}## Next"
  }
}

fn Writer.with_row(self, row: Row) -> Writer {
  var next = copy self
  text = match row {
    :blank => ""
    :fence => "```"
    :line(lead, spans) => lead.written() + next.spans(spans)
    :heading(level, spans) => "#".repeat(level) + " " + next.new_word() + next.spans(spans)
    :twist(marking, secret, first, second) =>
      @choose(secret, (next.twist(marking, secret, first), next.twist(marking, secret, second)))
  }

  next.source += text + "\n"
  next
}

// Writes the guides to both novels, and leaves out each row that would be a mistake in either.
fn Draft.write(self, changed: [Secret] = []) -> (Writer, Writer) {
  var both = (Writer { changed: [] }, Writer { changed })
  for row in @rows {
    next = (both.0.with_row(row), both.1.with_row(row))
    if next.0.is_accepted() and next.1.is_accepted() { both = next }
  }

  both
}

pub fn Draft.source(self) -> Text { @write().0.whole() }

test "changing what's hidden from a reader leaves their handout the same" (draft: Draft) {
  for stop in 0..stops.size {
    (one, other) = draft.write(Secret.all.filter(secret => secret.first_stop > stop))
    expect handout_at_stop(stop, one.whole()) == handout_at_stop(stop, other.whole())
  }
}

test "changing what's hidden from a reader leaves their tags the same" (draft: Draft, choice: u8) {
  stop = Int(choice) % stops.size
  (one, other) = draft.write(Secret.all.filter(secret => secret.first_stop > stop))
  for since in 0..stops.size {
    expect handout_at_stop(stop, one.whole(), since) == handout_at_stop(stop, other.whole(), since)
  }
}

// Characters move to the list, and a heading that had nothing else under it is left out.
fn heads_a_character(lines: [Str], at: Int) -> Bool {
  level = lines[at].cut(' ').0
  below = lines[at + 1..]
  end = below.find_where(line => line.starts_with("#") and level.starts_with(line.cut(' ').0))
  level.starts_with("#") and below[..end else below.size].any(line => line.contains("[[character"))
}

test "a reader who has finished gets every word and every passage" (draft: Draft) {
  (written, _) = draft.write()
  last = handout_at_stop(stops.size - 1, written.whole())
  lines = written.source.lines()
  for wanted in written.words {
    at = lines.find_where(line => line.contains(wanted)) else continue
    expect last.contains(wanted) or heads_a_character(lines, at)
  }
}

// Returns the text, the contents and the characters of a handout.
fn divide(handout: Str) -> [Text; 3] {
  var parts: [Text; 3] = ["", "", ""], next = 0
  for paragraph in handout.split_text("\n\n") {
    if paragraph.ends_with("# Contents") {
      next = 1
    } else if paragraph.ends_with("# Characters") {
      next = 2
    } else {
      parts[replace(edit next, 0)] += paragraph
    }
  }

  parts
}

// Spacing may change as passages come out, and so may the name that stands for a character.
// A fence that's printed in place of a hidden one gives way to it.
fn lasting_part(text: Str) -> Text {
  var rest = text.replace("someone", "@").replace("```", "").replace(" ", "").replace("\n", "")
  for name in Name.all { rest = rest.replace(name.written, "@") }
  rest
}

fn is_kept_in_order(earlier: Str, later: Str) -> Bool {
  wanted = lasting_part(earlier)
  var found = 0
  for byte in lasting_part(later).bytes {
    if wanted.get(found) == byte { found += 1 }
  }

  found == wanted.size
}

fn expect_only_added(written: Writer, earlier: Str, further: Str) {
  ([text, contents, characters], later) = (divide(earlier), divide(further))
  expect is_kept_in_order(text, later[0])
  expect is_kept_in_order(contents, later[1])
  for shown in written.words + Name.all.map(name => "{name.written}") {
    if characters.contains(shown) { expect later[2].contains(shown) }
  }
}

test "reading further only adds to what's printed" (draft: Draft) {
  (written, _) = draft.write()
  handouts = indexes(0, stops.size).map(stop => handout_at_stop(stop, written.whole()))
  for stop in 1..stops.size {
    expect_only_added(written, handouts[stop - 1], handouts[stop])
  }
}

// Cuts a printed handout before each of its headings.
fn sections_of(printed: Str) -> List<Text> {
  var sections: List<Text> = [""], fence: Fence? = none
  for line in printed.lines().filter(each => not each.is_blank()) {
    if line.starts_with("#") and not fences.holds(fence, line) { sections.push("") }
    fences.follow(edit fence, line)
    sections[sections.size - 1] += "{line}\n"
  }

  sections
}

test "tags are all that's added, and a section has one if it has a new word" (
  draft: Draft,
  choice: u8,
) {
  (written, _) = draft.write()
  since = Int(choice) % stops.size
  last_time = handout_at_stop(since, written.whole())
  new_words = written.words.filter(each => not last_time.contains(each))
  for stop in 0..stops.size {
    tagged = handout_at_stop(stop, written.whole(), since)
    expect tagged.replace(" *(new)*\n", "\n").replace(" *(changed)*\n", "\n")
      == handout_at_stop(stop, written.whole())

    [_, contents, _] = divide(tagged)
    entries = contents.lines()
    for at, section in sections_of(tagged).last_items(entries.size) {
      if new_words.any(each => section.contains(each)) {
        expect entries[at].ends_with(" *(new)*") or entries[at].ends_with(" *(changed)*")
      }
    }
  }
}

// Each edition's readers, in order, who are just before and just after the secrets.
const positions: List<(Text, List<Text>)> = [
  ("paperback", ["1", "11", "12", "31", "61", "end"]),
  ("large print", stops),
  ("audio", ["0:00:00", "0:20:00", "1:00:00", "1:00:01", "2:00:00", "end"]),
]

data Attendee { edition: u8, stop: u8 }
type Attendees = List<Attendee> where 2 <= it.size <= 3

fn Attendee.reader(self, stops_further: Int = 0) -> Reader {
  (edition, places) = positions[Int(@edition) % positions.size]
  stop = min(Int(@stop) % places.size + stops_further, places.size - 1)
  lookup.reader(sample_book(), edition, places[stop])
}

// Makes a reference read the same in any editions, and leaves out the meeting's own section.
fn comparable(printed: Str) -> Text {
  var text = "{printed}"
  for place in ["pp. 21–40", "about pp. 36–65", "about 0:40:00–1:18:00"] {
    text = text.replace(place, "REF")
  }

  for (edition, _) in positions { text = text.replace("REF in {edition}", "REF") }
  text.replace(" / REF", "")
    .split_text("\n\n")
    .filter(
      paragraph => not paragraph.ends_with("# This meeting")
        and not paragraph.contains("has finished")
    )
    .join("\n\n")
}

test "a meeting gets no more than any reader, or than it would if one left or read on" (
  draft: Draft,
  attendees: Attendees,
) {
  (written, _) = draft.write()
  novel = sample_book()
  whole = guide.read(novel, written.whole())
  readers = attendees.map(attendee => attendee.reader())
  shared_part = comparable(handout.write_for_meeting(novel, readers, whole))
  for at, attendee in attendees {
    others = readers[..at] + readers[at + 1..]
    for fuller in [
      handout.write(novel, readers[at], whole),
      handout.write_for_meeting(novel, others, whole),
      handout.write_for_meeting(novel, others + [attendee.reader(stops_further: 1)], whole),
    ] {
      expect_only_added(written, shared_part, comparable(fuller))
    }
  }
}

test "a hidden passage or character above a guide leaves its contents and characters alone" (
  draft: Draft,
  level: Level,
  secret: Secret,
  hidden: Inners,
) {
  var writer = Writer { changed: [] }

  // Below the first line, even a title waits until there's something to read under it.
  source = "{"#".repeat(level)} Title\nWelcome.\n\n{draft.source()}"
  for above in [
    writer.twist(:closed, secret, hidden),
    "[[character a from {secret.point}: BOB]]",
    "#### Twist [[spoiler {secret.point}]]",
    "#### Twist\n{marked(secret, "Why?")}",
  ] {
    if has_two_dates("{above}\n{source}") { continue }
    for stop in 0..secret.first_stop {
      expect divide(handout_at_stop(stop, "{above}\n{source}"))[1..]
        == divide(handout_at_stop(stop, source))[1..]
    }
  }
}
