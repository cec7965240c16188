// Helpers for the tests that read a guide, or make its handout, without running the command.
import ./book { Book }
import ./guide
import ./handout
import ./lookup
import ./mistakes { Mistake }
import ./samples { sample_book }

// Returns what `show` prints for a reader of the sample book.
pub fn handout_at(
  position: Str,
  source: Str,
  edition: Str = "paperback",
  since: Str? = none,
) -> Text {
  novel = sample_book()
  reader = lookup.reader(novel, edition, position)
  earlier = since.map(other => lookup.reader(novel, edition, other))
  handout.write(novel, reader, guide.read(novel, source), earlier)
}

pub fn mistake_in(source: Str, novel: Book = sample_book()) -> Mistake? {
  _ = guide.read(novel, source) catch mistake { return mistake }
  none
}

pub fn refused_line(source: Str, novel: Book = sample_book()) -> Int? {
  mistake_in(source, novel)?.line
}

// For guides that aren't modeled, and in which a mark may have come to cover a name.
pub fn has_two_dates(source: Str) -> Bool { mistake_in(source)?.cause == :markup(:two_dates) }

// Returns a word that's only used at this position in a generated guide.
pub fn word(at: Int) -> Text { "w{at}x" }

pub fn indexes(from: Int, to: Int) -> List<Int> {
  List.filled_by(to - from, offset => from + offset)
}
