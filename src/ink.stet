// What it means for printed text to show some words. Layout moves spaces, so they don't count.

// Adds to a text, and tells the proofs that nothing in it is lost.
pub fn add(edit text: Text, more: Str) {
  claim shows(text, old text) and shows(text, more)

  text.add(more)
  proof joining_hides_nothing(old text, more, text)
}

pub spec fn shows(text: [u8], words: [u8]) -> Bool {
  opaque
  any at in 0..ink_of(text).size + 1 { appears_at(ink_of(text), ink_of(words), at) }
}

pub spec fn ink_of(text: [u8]) -> [u8] { text.filter(byte => not is_gap(byte)) }

spec fn is_gap(byte: u8) -> Bool { byte is ' ' | '\t' | '\n' | '\r' | 12 }

pub proof fn trimming_keeps_ink(text: Str) {
  claim ink_of(text.trim_end()) == ink_of(text) by {
    gaps_have_no_ink(text, 0, text.trim_end().size)
  }

  claim ink_of(text.trim_start()) == ink_of(text) by {
    gaps_have_no_ink(text, text.size - text.trim_start().size, text.size)
  }

  claim ink_of(text.trim()) == ink_of(text)
}

proof fn gaps_have_no_ink(text: [u8], from: Int, to: Int) {
  require 0 <= from <= to <= text.size
  require every at in 0..text.size { from <= at < to or is_gap(text[at]) }
  claim ink_of(text[from..to]) == ink_of(text)
}

// If the ink of `whole` is that of two texts in turn, it shows them both and all that they show.
pub proof fn joining_hides_nothing(first: [u8], second: [u8], whole: [u8]) {
  require ink_of(whole) == ink_of(first) + ink_of(second)
  claim shows(whole, first) and shows(whole, second)

  prove appears_at(ink_of(whole), ink_of(second), ink_of(first).size)
}

pub proof fn showing_carries_over(whole: [u8], part: [u8], words: [u8]) {
  about shows(whole, part), shows(part, words)
  claim if shows(whole, part) and shows(part, words) { shows(whole, words) }

  prove every outer in 0..ink_of(whole).size + 1 {
    every inner in 0..ink_of(part).size + 1 {
      if appears_at(ink_of(whole), ink_of(part), outer)
          and appears_at(ink_of(part), ink_of(words), inner) {
        appears_at(ink_of(whole), ink_of(words), outer + inner)
      }
    }
  }
}
