// Tells words from punctuation and from questions' labels.
import unicode

// Whether the text has a letter or a digit, and is more than labels and spaces.
pub fn has_words(text: Str) -> Bool {
  has_letter_or_digit(text) and not is_labels_among(text, c => c.is_space())
}

// Unlike `has_words`, this allows any punctuation between labels, as in "1.: (b)".
pub fn is_just_labels_and_punctuation(text: Str) -> Bool {
  is_labels_among(text, c => not is_letter_or_digit(c))
}

pub fn has_letter_or_digit(text: Str) -> Bool { text.chars.any(c => is_letter_or_digit(c)) }

fn is_letter_or_digit(c: Char) -> Bool { unicode.is_letter(c) or unicode.is_digit(c) }

type LabelSoFar = nothing | number | letter

// A label is a number or one letter, and then "." or ")", as in "**1.**", "(b)" or "- 2) a.".
fn is_labels_among(text: Str, is_separator: fn(Char) -> Bool) -> Bool {
  var so_far = LabelSoFar.nothing
  for c in text.chars {
    match c {
      '-' | '+' | '•' | '>' | '(' | '*' | '_' => {}
      '0'..='9' if so_far is not :letter => so_far = :number
      'a'..='z' | 'A'..='Z' if so_far is :nothing => so_far = :letter
      '.' | ')' if so_far is not :nothing => so_far = :nothing
      else => if not is_separator(c) or so_far is not :nothing { return false }
    }
  }

  so_far is :nothing
}
