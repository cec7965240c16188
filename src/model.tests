// Compares whole handouts with a slow model that's written from the rules, on generated guides.
import ./book { Book }
import ./guide
import ./handout
import ./helpers { has_two_dates, indexes, refused_line, word }
import ./journey { Secret, handout_at_stop, stops }
import ./roster
import ./samples { sample_book }
import ./tables { Cited, Pick, Seats, Stop, Table, chapter_name, roster_of }

type Level = Int where 2 <= it <= 4
type Person = ann | bob

type Sign = nothing | star | bold | underscore | parenthesis | dash | plus | dot | quote

table written(sign: Sign) -> Str {
  :nothing     => ""
  :star        => "*"
  :bold        => "**"
  :underscore  => "_"
  :parenthesis => "("
  :dash        => "-"
  :plus        => "+"
  :dot         => "•"
  :quote       => ">"
}

type Letter = u8 where it < 26
type Counter = number(u64) | small(Letter) | capital(Letter)

data Label {
  before: Sign,
  counter: Counter,
  within: Sign,
  has_dot: Bool,
  after: Sign,
  is_spaced: Bool,
}

type Labels = List<Label> where it.size <= 3

fn Label.written(self) -> Text {
  counter = match @counter {
    :number(number) => "{number}"
    :small(letter) => "{Char('a' + letter)}"
    :capital(letter) => "{Char('A' + letter)}"
  }

  gap = if @is_spaced { " " } else { "" }
  stop = if @has_dot { "." } else { ")" }
  [written(@before), gap, counter, written(@within), stop, written(@after), gap].join("")
}

fn written_labels(labels: [Label]) -> Text {
  labels.map(label => label.written()).join("").trim_start()
}

pub table Fence | opener: Str | closer: Str {
  ticks         | "```"       | "```"
  labeled       | "````text"  | "````"
  tildes        | "~~~"       | "~~~~~"
}

// Each item has a word of its own, which is made from its position in the guide.
type Item =
  | heading(Level, Secret?)
  | paragraph(outer: Secret?, inner: Secret?)
  | question(Labels, Secret)
  | unclosed(Secret)
  | character(Person, Secret?)
  | reference(Secret?)
  | block(Fence, outer: Secret?, inner: Secret?)

type Items = List<Item> where it.size <= 14

fn opening(secret: Secret?) -> Text { secret.map(it => "[[spoiler {it.point}]]") else "" }
fn closing(secret: Secret?) -> Text { secret.map(_ => "[[/spoiler]]") else "" }

// How each secret's point is written, and the one reference that a guide makes.
data Marks { points: List<Text>, reference: Text }

// What those marks come to for one reader or a meeting. `chapters` has an entry for each secret.
data Reading { passed: List<Secret>, chapters: List<Int>, reference: Text, notice: List<Text> = [] }

fn sample_reading(stop: Int) -> Reading {
  Reading {
    passed: Secret.all.filter(secret => secret.first_stop <= stop),
    chapters: Secret.all.map(secret => secret.chapter),
    reference: "about p. 36",
  }
}

fn sample_marks() -> Marks {
  Marks { points: Secret.all.map(secret => secret.point), reference: "paperback 21" }
}

fn source_of(items: [Item]) -> Text { sample_marks().source(items) }

fn Marks.opening(self, secret: Secret?) -> Text {
  secret.map(it => "[[spoiler {@points[Int(it)]}]]") else ""
}

fn Marks.around(self, secret: Secret?, lines: Str) -> Text {
  "{@opening(secret)}\n{lines}\n{closing(secret)}"
}

fn Marks.source(self, items: [Item]) -> Text {
  var source = "# Title\n\n"
  for at, item in items {
    source += match item {
      :heading(level, secret) => "{"#".repeat(level)} {word(at)} {@opening(secret)}"
      :paragraph(outer, inner) => @around(outer, @opening(inner) + word(at) + closing(inner))
      :question(labels, secret) =>
        written_labels(labels) + @opening(secret) + word(at) + closing(secret)
      :unclosed(secret) => @opening(secret) + word(at)
      :character(person, secret) => {
        from = secret.map(it => " from {@points[Int(it)]}") else ""
        "[[character {person}{from}: {word(at)}]]"
      }
      :reference(secret) => "{@opening(secret)}{word(at)} [[ref {@reference}]]{closing(secret)}"
      :block(fence, outer, inner) =>
        @around(outer, "{fence.opener}\n{@around(inner, "## {word(at)}").trim()}\n{fence.closer}")
    }

    source += "\n\n"
  }

  source
}

fn level_of(item: Item) -> Int? {
  if item is :heading(level, _) { level } else { none }
}

// Whether `later` is in the section that holds `at`. Before any heading, that's the title's.
fn is_in_section(items: [Item], at: Int, later: Int) -> Bool {
  level = items[..at + 1].filter_map(level_of).last() else 1
  items[at + 1..later + 1].filter_map(level_of).all(other => other > level)
}

fn secrets_over(items: [Item], at: Int) -> List<Secret> {
  var secrets = List<Secret?>()
  for earlier in 0..=at {
    match items[earlier] {
      :heading(_, secret) => if is_in_section(items, earlier, at) { secrets.push(secret) }
      :unclosed(secret) => if is_in_section(items, earlier, at) { secrets.push(secret) }
      :paragraph(outer, inner) | :block(_, outer, inner) => if earlier == at {
        secrets.extend([outer, inner])
      }
      :question(_, secret) => if earlier == at { secrets.push(secret) }
      :reference(secret) => if earlier == at { secrets.push(secret) }
      :character(_, secret) => if earlier == at { secrets.push(secret) }
    }
  }

  secrets.filter_map(secret => secret)
}

fn is_safe(items: [Item], at: Int, reading: Reading) -> Bool {
  secrets_over(items, at).all(secret => reading.passed.has(secret))
}

fn is_in_body(items: [Item], at: Int, reading: Reading) -> Bool {
  if not is_safe(items, at, reading) or items[at] is :character(_, _) { return false }
  if items[at] is not :heading(_, _) { return true }

  below = indexes(at + 1, items.size).filter(later => is_in_section(items, at, later))
  below.is_empty() or below.any(later => is_in_body(items, later, reading))
}

fn expected_characters(items: [Item], reading: Reading) -> List<Text> {
  var names = Map<Person, List<Text>>()
  in_story_order = indexes(0, items.size)
    .filter(at => is_safe(items, at, reading))
    .sorted_by(
      at => secrets_over(items, at).map(secret => reading.chapters[Int(secret)]).max() else 0
    )
  for at in in_story_order {
    if items[at] is :character(person, _) { names.get_or_insert(person, []).push(word(at)) }
  }

  names.values().map(known => {
    earlier = known[..known.size - 1].join("; ")
    "- **{known[known.size - 1]}**" + if earlier == "" { "" } else { " (earlier: {earlier})" }
  })
}

// The fences of a block whose text is hidden are printed if their section is.
fn is_empty_block(items: [Item], at: Int, reading: Reading) -> Bool {
  :block(fence, outer, some(inner)) = items[at] else return false
  heading = items[..at].find_last_where(item => item is :heading(_, _))
  not reading.passed.has(inner)
    and is_safe(items[..at] + [Item.block(fence, outer, none)], at, reading)
    and (heading.map(above => is_in_body(items, above, reading)) else true)
}

fn expected_paragraph(items: [Item], at: Int, reading: Reading) -> Text {
  match items[at] {
    :question(labels, _) => written_labels(labels) + word(at)
    :reference(_) => "{word(at)} {reading.reference}"
    :block(fence, _, _) if is_empty_block(items, at, reading) => "{fence.opener}\n{fence.closer}"
    :block(fence, _, _) => "{fence.opener}\n## {word(at)}\n{fence.closer}"
    else => word(at)
  }
}

fn is_printed(items: [Item], at: Int, reading: Reading) -> Bool {
  is_in_body(items, at, reading) or is_empty_block(items, at, reading)
}

fn own_paragraphs(items: [Item], heading: Int, reading: Reading) -> List<Text> {
  indexes(heading + 1, items.size)
    .filter(at => items[heading + 1..at + 1].all(item => item is not :heading(_, _)))
    .filter(at => is_printed(items, at, reading))
    .map(at => expected_paragraph(items, at, reading))
}

fn expected_tag(items: [Item], heading: Int, reading: Reading, since: Reading?) -> Str {
  earlier = since else return ""
  if earlier.passed.any(secret => not reading.passed.has(secret)) { return "" }
  if not is_printed(items, heading, earlier) { return " *(new)*" }

  is_same = own_paragraphs(items, heading, reading) == own_paragraphs(items, heading, earlier)
  if is_same { "" } else { " *(changed)*" }
}

fn expected_handout(items: [Item], reading: Reading, since: Reading? = none) -> Text {
  var introduction: List<Text> = ["# Title"], sections = List<Text>(), contents = List<Text>()
  var first_level: Int? = none
  for at in 0..items.size {
    if not is_printed(items, at, reading) { continue }
    if level_of(items[at]) is some(level) {
      depth = indexes(0, at)
        .count(above => items[above] is :heading(_, _) and is_in_section(items, above, at))
      contents.push("  ".repeat(depth) + "- {word(at)}{expected_tag(items, at, reading, since)}")
      sections.push("#".repeat(level) + " {word(at)}")
      first_level = first_level else level
    } else if sections.is_empty() {
      introduction.push(expected_paragraph(items, at, reading))
    } else {
      sections.push(expected_paragraph(items, at, reading))
    }
  }

  for (title, entries) in [
    ("This meeting", reading.notice),
    ("Contents", contents),
    ("Characters", expected_characters(items, reading)),
  ] {
    if entries.is_empty() { continue }
    introduction.push("#".repeat(first_level else 2) + " {title}\n\n" + entries.join("\n"))
  }

  (introduction + sections).join("\n\n") + "\n"
}

// Returns the first of a character's names that's inside a mark from a later chapter than its own.
fn find_misdated(items: [Item], chapters: [Int]) -> Int? {
  indexes(0, items.size).first_where(
    at => items[at] is :character(person, some(from))
      and secrets_over(items, at).any(mark => chapters[Int(mark)] > chapters[Int(from)])
      and items.count(item => item is :character(same, _) and same == person) > 1
  )
}

// A name with two dates has to be refused, and the guide goes on without it.
fn Marks.well_dated(self, drawn: [Item], novel: Book, chapters: [Int]) -> List<Item> {
  var items: List<Item> = copy drawn
  while find_misdated(items, chapters) is some(at) {
    expect refused_line(@source(items), novel) == @source(items[..at]).count("\n") + 1
    _ = items.remove(at)
  }

  items
}

fn for_sample(drawn: [Item]) -> List<Item> {
  sample_marks().well_dated(drawn, sample_book(), sample_reading(0).chapters)
}

fn expect_words_kept(items: [Item], from: Str, into: Str) {
  for at in 0..items.size { expect into.count(word(at)) >= from.count(word(at)) }
}

test "the whole handout matches the model's" (drawn: Items) {
  items = for_sample(drawn)
  for stop in 0..stops.size {
    expect handout_at_stop(stop, source_of(items)) == expected_handout(items, sample_reading(stop))
  }
}

test "the tags match the model's, since any position" (drawn: Items, choice: u8) {
  items = for_sample(drawn)
  since = Int(choice) % stops.size
  for stop in 0..stops.size {
    expect handout_at_stop(stop, source_of(items), since)
      == expected_handout(items, sample_reading(stop), sample_reading(since))
  }
}

// A name below a later one has to be refused, and the guide goes on without it.
fn in_order(drawn: [Item], chart: Table, picks: [Pick], marks: Marks) -> List<Item> {
  novel = chart.book()
  var items = List<Item>()
  for item in drawn {
    is_out_of_order = item is :character(person, some(secret))
      and items.any(
        above => above is :character(same, some(other))
          and same == person
          and chart.is_later_in_chapter(picks[Int(other)], picks[Int(secret)])
      )
    if is_out_of_order {
      expect refused_line(marks.source(items + [item]), novel)
        == marks.source(items).count("\n") + 1
    } else {
      items.push(item)
    }
  }

  marks.well_dated(items, novel, picks.map(pick => chart.chapters_through(pick)))
}

test "the whole handout matches the model's, in any table and for a reader of any edition" (
  drawn: Items,
  chart: Table,
  picks: [Pick; 5],
  cited: Cited,
) {
  marks = Marks { points: picks.map(pick => chart.point(pick)), reference: chart.reference(cited) }
  novel = chart.book()
  items = in_order(drawn, chart, picks, marks)
  whole = guide.read(novel, marks.source(items))
  chapters = picks.map(pick => chart.chapters_through(pick))
  for edition in 0..3 {
    reference = chart.printed(cited, edition)
    for stop in chart.stops(edition) {
      passed = Secret.all.filter(secret => chart.has_passed(stop, picks[Int(secret)]))
      expect handout.write(novel, stop.reader(novel), whole)
        == expected_handout(items, Reading { passed, chapters, reference })
    }
  }
}

fn expected_notice(chart: Table, group: [Stop]) -> Text {
  if group.all(stop => stop.written == "end") { return "Everyone has finished the book." }
  for chapter in reverse 0..chart.chapter_count() {
    if group.all(stop => chart.has_passed(stop, :chapter(chapter))) {
      return "Everyone has finished {chapter_name(chapter)}."
    }
  }

  "Not everyone has finished the first chapter."
}

test "a meeting's handout matches the model's, whatever the readers' names and order" (
  drawn: Items,
  chart: Table,
  picks: [Pick; 5],
  cited: Cited,
  seats: Seats,
) {
  marks = Marks { points: picks.map(pick => chart.point(pick)), reference: chart.reference(cited) }
  novel = chart.book()
  items = in_order(drawn, chart, picks, marks)
  whole = guide.read(novel, marks.source(items))

  // The readers leave one by one, since few points are passed by all of a large group.
  everyone = chart.seated(seats)
  for size in 1..=everyone.size {
    group = everyone[..size]
    editions: List<Size> = [0, 1, 2]
    expected = expected_handout(items, Reading {
      passed: Secret.all.filter(
        secret => group.all(stop => chart.has_passed(stop, picks[Int(secret)]))
      ),
      chapters: picks.map(pick => chart.chapters_through(pick)),
      reference: chart.printed_for_all(
        cited,
        editions.filter(edition => group.any(stop => stop.edition == edition)),
      ),
      notice: [expected_notice(chart, group)],
    })

    for rows in [roster_of(group), roster_of(group.reversed()).replace("reader", "someone")] {
      readers = roster.read(novel, rows).map(member => member.reader())
      expect handout.write_for_meeting(novel, readers, whole) == expected
    }
  }
}

type Answer = words | label(Label) | punctuation
type Answers = List<(Labels, Answer, Secret)> where 1 <= it.size <= 3

fn Answer.written(self) -> Text {
  match self {
    :words => "the keeper"
    :label(label) => label.written()
    :punctuation => "?!"
  }
}

test "a heading waits for one of the passages under it, whatever they hold" (
  answers: Answers,
  has_rule: Bool,
) {
  var source = "## Twist\n"
  for (labels, answer, secret) in answers {
    source += written_labels(labels) + opening(secret) + answer.written() + closing(secret) + "\n"
  }

  if has_rule { source += "\n---" }

  for stop in 0..stops.size {
    passed = answers.count(((_, _, secret)) => secret.first_stop <= stop)
    if passed == 0 { expect handout_at_stop(stop, source) == "" }
    if passed == answers.size { expect handout_at_stop(stop, source).contains("- Twist\n") }
  }
}

test "reading further takes no word out of the text, the contents or the characters" (
  drawn: Items,
) {
  items = for_sample(drawn)
  handouts = indexes(0, stops.size).map(stop => handout_at_stop(stop, source_of(items)))
  for stop in 1..stops.size { expect_words_kept(items, handouts[stop - 1], handouts[stop]) }
}

test "forgetting a closing mark never shows more" (drawn: Items, choice: u8) {
  items = for_sample(drawn)
  source = source_of(items)
  var between = source.split_text("[[/spoiler]]")
  cut = Int(choice) % between.size + 1
  forgetful = between[..cut].join("[[/spoiler]]") + between[cut..].join("[[/spoiler]]")
  if has_two_dates(forgetful) { return }

  for stop in 0..stops.size {
    expect_words_kept(items, handout_at_stop(stop, forgetful), handout_at_stop(stop, source))
  }
}

table Pair   | opener: Str | closer: Str {
  brackets   | "("         | ")"
  stars      | "*"         | "*"
  underlines | "_"         | "_"
}

type Pairs = List<Pair> where it.size <= 3

// A word in one passage, or in several that nest, each with its pairs. The innermost comes first.
type Passages = List<(Secret, Pairs)> where it.size <= 3
type Sentence = List<Passages> where 1 <= it.size <= 4

fn wrap(text: Str, pairs: [Pair]) -> Text {
  pairs.reversed().map(pair => pair.opener).join("")
    + text
    + pairs.map(pair => pair.closer).join("")
}

fn written_sentence(sentence: [Passages]) -> Text {
  var words = List<Text>()
  for at, passages in sentence {
    var text = word(at)
    for (secret, pairs) in passages { text = wrap(opening(secret) + text + closing(secret), pairs) }
    words.push(text)
  }

  words.join(" ") + "."
}

// What a librarian would have written for this reader alone.
fn expected_sentence(sentence: [Passages], stop: Int) -> Text? {
  var words = List<Text>()
  for at, passages in sentence {
    if passages.all(((secret, _)) => secret.first_stop <= stop) {
      words.push(wrap(word(at), passages.flat_map(((_, pairs)) => pairs)))
    }
  }

  if words.is_empty() { none } else { words.join(" ") + "." }
}

test "a line reads as if its hidden passages had never been written" (sentence: Sentence) {
  written = written_sentence(sentence)
  source = "So {written}\n\n[[character ann: Ann]] {written}"
  for stop in 0..stops.size {
    expect handout_at_stop(stop, source) == match expected_sentence(sentence, stop) {
      some(text) => "So {text}\n\n## Characters\n\n- **Ann**: {text}\n"
      none => "So.\n\n## Characters\n\n- **Ann**\n"
    }
  }
}

test "a remark in brackets reads as if its hidden passages had never been written" (
  words: Sentence,
  kept_at: u8,
  has_stop: Bool,
) {
  var sentence: List<Passages> = copy words
  sentence.insert(Int(kept_at) % (words.size + 1), [])
  dropped = if has_stop { "" } else { "." }
  for after in ["", ".", ", too", " too", "—so"] {
    source = "[[character ann: Ann]] So ({written_sentence(sentence).trim_suffix(dropped)}){after}"
    for stop in 0..stops.size {
      text = expected_sentence(sentence, stop) else panic("one word has no mark")
      expect handout_at_stop(stop, source)
        == "## Characters\n\n- **Ann**: So ({text.trim_suffix(dropped)}){after}\n"
    }
  }
}
