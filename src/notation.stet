// How people write pages, times, chapters and the names of editions.
import unicode
import ./book { Place, Unit }

// Reads a page number, or a time as H:MM:SS. A time in two parts is refused, since 2:15 could be
// hours or minutes, and the wrong guess would spoil the book.
pub fn read_place(unit: Unit, text: Str) -> Place? {
  match unit {
    :pages => read_number(text)
    :seconds => {
      [hours, minutes, seconds] = text.split(':').list() else return none
      Place.of(
        try read_number(hours) * 3600
          + try read_sixtieths(minutes) * 60
          + try read_sixtieths(seconds)
      )
    }
  }
}

fn read_number(text: Str) -> Place? { Place.of(try text.parse_digits(10)) }

fn read_sixtieths(text: Str) -> Place? {
  number = try read_number(text)
  if text.size == 2 and number < 60 { number } else { none }
}

// Names of editions and chapters match whatever their case, and a hyphen can stand for a space.
pub fn key(name: Str) -> Text {
  unicode.words(unicode.name_key(name).replace("-", " ")).join(" ")
}

// Returns "3" for "ch 3", "ch. 3" or "chapter 3", and none for anything that isn't a chapter.
pub fn chapter_label(text: Str) -> Text? {
  words = unicode.words(text)
  if key(try words.first()) is "ch" | "ch." | "chapter" { words[1..].join(" ") } else { none }
}

pub fn place_text(unit: Unit, place: Place) -> Text {
  match unit {
    :pages => "p. {place}"
    :seconds => "{place / 3600}:{(place / 60 % 60).zero_pad(2)}:{(place % 60).zero_pad(2)}"
  }
}

pub fn range_text(unit: Unit, first: Place, last: Place) -> Text {
  if first == last { return place_text(unit, first) }
  match unit {
    :pages => "pp. {first}–{last}"
    :seconds => "{place_text(unit, first)}–{place_text(unit, last)}"
  }
}

// A label that isn't a number, such as Prologue, is a name already.
pub fn chapter_text(label: Str) -> Text {
  if label.get(0) is some('0'..='9') { "chapter {label}" } else { label }
}
