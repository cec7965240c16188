// One reader's way through the sample book, and the points that generated guides mark along it.
import ./helpers { handout_at }

// A reader goes through the large print edition, stopping at these positions.
pub const stops: List<Text> = [
  "0", "ch 2", "25", "26", "50", "51", "100", "ch Epilogue", "120", "end",
]

// `first_stop` is the first of those that's past the point, worked out by hand from the table.
pub table Secret | point: Str        | chapter: Int | first_stop: Int {
  first_chapter  | "ch 1"            | 1            | 1
  own_page       | "large print 25"  | 2            | 3
  other_page     | "paperback 11"    | 2            | 5
  time           | "audio 1:00:00"   | 3            | 7
  last_page      | "large print 120" | 4            | 9
}

// `stop` and `since` are indexes into `stops`.
pub fn handout_at_stop(stop: Int, source: Str, since: Int? = none) -> Text {
  handout_at(stops[stop], source, "large print", since.map(other => stops[other][..]))
}
