// Generated chapter tables, and a slow model of what they say about points and references.
// The model works on what people type, and shares no code with the program.
import ./book { Book, Reader }
import ./chapter_table
import ./lookup
import ./references

type Few = Int where 0 <= it <= 3
type Medium = paper | tape

// A chapter takes `extra` more pages than one, and may start on the last page of the one before.
data Run { extra: Few, shares_page: Bool }
data Column { medium: Medium, front_matter: Few, runs: [Run; 4] }

pub data Table { columns: [Column; 3], missing_chapters: Few }

pub const edition_names: List<Text> = ["paperback", "large print", "Library 2"]
const chapter_labels: List<Text> = ["Prologue", "1", "2b", "The Confession"]

// A place, some thirds of the way through its chapter. The numbers wrap around to fit the table.
pub data Spot { edition: Few, chapter: Few, thirds: Few }
pub type Pick = chapter(Few) | place(Spot) | end
pub type Cited = chapter(Few) | place(Spot) | range(Spot, more: Few)

// A reader, who has read the chapters before `chapters_read`, and any places before `place`.
pub data Stop { edition: Int, written: Text, chapters_read: Int, place: Int? = none }

pub fn Table.chapter_count(self) -> Int { 4 - @missing_chapters }

// Returns the first and the last place of each chapter.
fn Table.spans(self, edition: Int) -> List<(Int, Int)> {
  column = @columns[edition]
  step = if column.medium is :tape { 1201 } else { 1 }
  var spans = List<(Int, Int)>(), last = column.front_matter
  for run in column.runs[..@chapter_count()] {
    first = if run.shares_page { last } else { last + 1 }
    last = first + run.extra * step
    spans.push((first, last))
  }

  spans
}

pub fn Table.last_place(self, edition: Int) -> Int { @spans(edition)[@chapter_count() - 1].1 }

pub fn Table.written(self, edition: Int, place: Int) -> Text {
  if @columns[edition].medium is :paper { return "{place}" }
  "{place / 3600}:{(place % 3600 / 60).zero_pad(2)}:{(place % 60).zero_pad(2)}"
}

pub fn Table.rows(self) -> List<List<Text>> {
  var rows: List<List<Text>> = [["chapter"]]
  for label in chapter_labels[..@chapter_count()] { rows.push([label]) }
  rows.push(["end"])
  for edition, column in @columns {
    rows[0].push(edition_names[edition])
    for chapter, (first, _) in @spans(edition) {
      partway = if column.runs[chapter].shares_page { "+" } else { "" }
      rows[chapter + 1].push(@written(edition, first) + partway)
    }

    rows[@chapter_count() + 1].push(@written(edition, @last_place(edition)))
  }

  rows
}

pub fn to_csv(rows: [List<Text>]) -> Text { rows.map(row => row.join(",")).join("\n") }
pub fn Table.book(self) -> Book { chapter_table.read(to_csv(@rows())) }

// Returns positions in reading order: each chapter, each place near a chapter's edge, and the end.
pub fn Table.stops(self, edition: Int) -> List<Stop> {
  spans = @spans(edition)
  var places: List<Int> = [0]
  for (first, last) in spans { places.extend([first, min(first + 1, last), last]) }
  places.sort()
  places.dedup()

  var stops = List<Stop>()
  for chapter, label in chapter_labels[..spans.size] {
    stops.push(Stop { edition, written: "ch {label}", chapters_read: chapter })
    for place in places.filter(place => spans.count(span => span.1 < place) == chapter) {
      stops.push(Stop { edition, written: @written(edition, place), chapters_read: chapter, place })
    }
  }

  stops + [Stop { edition, written: "end", chapters_read: spans.size }]
}

pub fn Stop.reader(self, novel: Book) -> Reader {
  lookup.reader(novel, edition_names[@edition], @written)
}

// A reader on a roster. `stop` wraps around to fit their edition, and is none if they haven't said.
pub data Seat { edition: Few, stop: u8? }
pub type Seats = List<Seat> where 1 <= it.size <= 4

pub fn Table.seated(self, seats: [Seat]) -> List<Stop> {
  seats.map(seat => {
    edition = seat.edition % 3
    stops = @stops(edition)
    seat.stop.map(at => stops[Int(at) % stops.size])
      else Stop { edition, written: "", chapters_read: 0 }
  })
}

pub fn roster_of(stops: [Stop]) -> Text {
  var text = "name,edition,at\n"
  for at, stop in stops {
    text += "reader{at},{edition_names[stop.edition]},{stop.written}\n"
  }

  text
}

fn Table.locate(self, spot: Spot) -> (Int, Int) {
  edition = spot.edition % 3
  (first, last) = @spans(edition)[spot.chapter % @chapter_count()]
  (edition, first + (last - first) * spot.thirds / 3)
}

fn Table.last_chapter_on(self, edition: Int, place: Int) -> Int {
  @spans(edition).count(span => span.0 <= place) - 1
}

pub fn Table.point(self, pick: Pick) -> Text {
  match pick {
    :chapter(chapter) => "ch {chapter_labels[chapter % @chapter_count()]}"
    :place(spot) => {
      (edition, place) = @locate(spot)
      "{edition_names[edition]} {@written(edition, place)}"
    }
    :end => "end"
  }
}

// Returns how many chapters someone has to read, to be sure of having read the point.
pub fn Table.chapters_through(self, pick: Pick) -> Int {
  match pick {
    :chapter(chapter) => chapter % @chapter_count() + 1
    :place(spot) => {
      (edition, place) = @locate(spot)
      @last_chapter_on(edition, place) + 1
    }
    :end => @chapter_count()
  }
}

pub fn Table.is_later_in_chapter(self, one: Pick, other: Pick) -> Bool {
  :place(other_spot) = other else return false
  if @chapters_through(one) != @chapters_through(other) { return false }
  :place(spot) = one else return true
  @locate(spot).0 == @locate(other_spot).0 and @locate(spot).1 > @locate(other_spot).1
}

pub fn Table.has_passed(self, stop: Stop, pick: Pick) -> Bool {
  if @chapters_through(pick) <= stop.chapters_read { return true }
  :place(spot) = pick else return false
  (edition, marked) = @locate(spot)
  edition == stop.edition and stop.place is some(place) and marked < place
}

fn Table.range(self, spot: Spot, more: Int) -> (Int, Int, Int) {
  (edition, first) = @locate(spot)
  (edition, first, first + (@last_place(edition) - first) * more / 3)
}

pub fn Table.reference(self, cited: Cited) -> Text {
  match cited {
    :chapter(chapter) => @point(:chapter(chapter))
    :place(spot) => @point(:place(spot))
    :range(spot, more) => {
      (edition, _, last) = @range(spot, more)
      "{@point(:place(spot))}-{@written(edition, last)}"
    }
  }
}

// Steps back from the chapter's end, until it's no further through it than the original is.
fn Table.counterpart(self, from: Int, to: Int, place: Int) -> Int {
  chapter = @last_chapter_on(from, place)
  (first, last) = @spans(from)[chapter]
  (own_first, own_last) = @spans(to)[chapter]
  var own = own_last
  while (own - own_first) * (last + 1 - first) > (place - first) * (own_last + 1 - own_first) {
    own -= 1
  }

  own
}

fn Table.printed_range(self, edition: Int, first: Int, last: Int) -> Text {
  (unit, rest) = if first == last { ("p. ", "") } else { ("pp. ", "–{@written(edition, last)}") }
  places = @written(edition, first) + rest
  if @columns[edition].medium is :paper { unit + places } else { places }
}

fn Table.printed_places(self, spot: Spot, more: Int, own: Int) -> Text {
  (edition, first, last) = @range(spot, more)
  if edition == own { return @printed_range(own, first, last) }

  chapter = @last_chapter_on(edition, first)
  is_top = @spans(edition)[chapter].0 == last and not @columns[edition].runs[chapter].shares_page
  range = @printed_range(own, @counterpart(edition, own, first), @counterpart(edition, own, last))
  if is_top { range } else { "about {range}" }
}

pub fn chapter_name(chapter: Int) -> Text {
  "{if chapter is 1 | 2 { "chapter " } else { "" }}{chapter_labels[chapter]}"
}

pub fn Table.printed(self, cited: Cited, own: Int) -> Text {
  match cited {
    :chapter(number) => {
      chapter = number % @chapter_count()
      start = @spans(own)[chapter].0
      "{chapter_name(chapter)} ({@printed_range(own, start, start)})"
    }
    :place(spot) => @printed_places(spot, 0, own)
    :range(spot, more) => @printed_places(spot, more, own)
  }
}

// Puts together what each edition's reader would get alone.
pub fn Table.printed_for_all(self, cited: Cited, editions: [Size]) -> Text {
  if editions is [only] { return @printed(cited, only) }

  var title: Text? = none, places = List<Text>()
  for edition in editions {
    alone = @printed(cited, edition)
    (before, in_brackets) = alone.cut_text(" (")
    if in_brackets is not none { title = before }
    places.push("{in_brackets?.trim_suffix(")") else alone} in {edition_names[edition]}")
  }

  title.map(name => "{name} ({places.join(" / ")})") else places.join(" / ")
}

test "in any table, a reader has passed just the points that the model says" (
  chart: Table,
  pick: Pick,
) {
  novel = chart.book()
  point = lookup.point(novel, chart.point(pick))
  for edition in 0..3 {
    for stop in chart.stops(edition) {
      expect novel.has_passed(stop.reader(novel), point) == chart.has_passed(stop, pick)
    }
  }
}

test "in any table, a reference is worded as the model says" (chart: Table, cited: Cited) {
  novel = chart.book()
  reference = lookup.reference(novel, chart.reference(cited))
  for edition in 0..3 {
    expect references.describe(novel, reference, [edition]) == chart.printed(cited, edition)
  }
}

test "in any table, a reference for several editions is worded as the model says" (
  chart: Table,
  cited: Cited,
) {
  novel = chart.book()
  reference = lookup.reference(novel, chart.reference(cited))
  choices: List<List<Size>> = [[0, 1], [0, 2], [1, 2], [0, 1, 2]]
  for editions in choices {
    expect references.describe(novel, reference, editions) == chart.printed_for_all(cited, editions)
  }
}
