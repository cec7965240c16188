// Spots text that was meant to be a mark. It would otherwise be printed, along with what it was
// meant to hide.
import unicode
import ./book { Book }
import ./lookup
import ./notation

// Returns the text as a librarian sees it, with no invisible characters and no odd spaces.
pub fn as_seen(text: Str) -> Text {
  var seen = ""
  for c in text.chars {
    if c.is_space() {
      seen.push(if c == '\t' { '\t' } else { ' ' })
    } else if not is_invisible(c) {
      seen.push_char(c)
    }
  }

  seen
}

pub fn looks_blank(text: Str) -> Bool { text.chars.all(c => c.is_space() or is_invisible(c)) }

fn is_invisible(c: Char) -> Bool { c < ' ' or unicode.is_default_ignorable(c) }

pub fn has_broken_mark(text: Str) -> Bool { text.contains("]]") or has_spoiler_after("[", text) }

pub fn has_curly_mark(text: Str) -> Bool { has_spoiler_after("\{", text) }

fn has_spoiler_after(bracket: Str, text: Str) -> Bool {
  if not text.contains(bracket) { return false }
  plain = unicode.words(text.lower_ascii().replace("\\{bracket}", "")).join("")
  plain.contains("{bracket}spoiler") or plain.contains("{bracket}/spoiler")
}

// An editor's Markdown export writes "[[spoiler" as "\[\[spoiler".
pub fn has_escaped_mark(text: Str) -> Bool {
  var rest = text
  while rest.cut_text(`\[`) is (_, some(after)) {
    if after.strip_prefix(`\[`) is some(mark) and begins_with_keyword(mark) { return true }
    rest = after
  }

  false
}

fn begins_with_keyword(text: Str) -> Bool {
  var word = if text.starts_with("/") { "/" } else { "" }
  for c in text.trim_prefix("/").chars {
    if not unicode.is_letter(c) and not unicode.is_digit(c) { break }
    word.push_char(c)
  }

  notation.key(word) is "spoiler" | "/spoiler" | "character" | "name" | "ref"
}

// A link's text may begin like a mark, so only a whole mark with a point counts.
pub fn has_point_in_single_brackets(book: Book, text: Str) -> Bool {
  in_brackets(text).any(mark => match mark.cut(' ') {
    ("character", some(rest)) =>
      rest.cut_text(": ") is (head, some(name)) and (has_from(book, head) or has_from(book, name))
    ("ref", some(rest)) => is_reference(book, rest)
    else => false
  })
}

fn is_reference(book: Book, text: Str) -> Bool {
  _ = lookup.reference(book, text) catch _ { return false }
  true
}

pub fn has_name_in_single_brackets(ids: Set<Text>, text: Str) -> Bool {
  in_brackets(text)
    .any(mark => mark.strip_prefix("name ") is some(id) and ids.has(notation.key(id)))
}

// Returns the words inside each pair of brackets, in lower case.
fn in_brackets(text: Str) -> List<Text> {
  if not text.has('[') { return [] }
  plain = text.lower_ascii().replace("\\[", "")
  plain.split('[').list()[1..].map(rest => unicode.words(rest.cut(']').0).join(" "))
}

// Whether the text begins with "from", or ends with "from POINT".
pub fn has_from(book: Book, text: Str) -> Bool {
  plain = text.lower_ascii()
  if plain.trim_start_chars(punctuation).starts_with("from ") { return true }

  var rest: Str = plain
  while rest.cut_text("from ") is (_, some(after)) {
    if is_like_point(book, after) or is_like_point(book, after.trim_end_chars(punctuation)) {
      return true
    }

    rest = after
  }

  false
}

const punctuation = ascii_set("().,;: ")

// "ch 33" is meant as a point even if there's no such chapter, and "Chapter House" isn't.
fn is_like_point(book: Book, text: Str) -> Bool {
  _ = lookup.point(book, text) catch problem {
    return problem is not :unknown_edition | :not_a_point and text.bytes.any(c => c.is_digit())
  }

  true
}
