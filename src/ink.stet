// What it means for printed text to show some words. Layout moves spaces, so they don't count.

pub spec fn shows(text: [u8], words: [u8]) -> Bool {
  opaque
  any at in 0..ink(text).size + 1 { appears_at(ink(text), ink(words), at) }
}

pub spec fn ink(text: [u8]) -> [u8] { text.filter(byte => not is_gap(byte)) }

spec fn is_gap(byte: u8) -> Bool { byte is ' ' | '\t' | '\n' | '\r' | 12 }

pub proof fn trimming_keeps_ink(text: Str) {
  claim ink(text.trim_end()) == ink(text) by { gaps_have_no_ink(text, 0, text.trim_end().size) }
  claim ink(text.trim_start()) == ink(text) by {
    gaps_have_no_ink(text, text.size - text.trim_start().size, text.size)
  }

  claim ink(text.trim()) == ink(text) by {
    gaps_have_no_ink(text, spaces_from(text, 0), spaces_from(text, 0) + text.trim().size)
  }
}

proof fn gaps_have_no_ink(text: [u8], from: Int, to: Int) {
  require 0 <= from <= to <= text.size
  require every at in 0..text.size { from <= at < to or is_gap(text[at]) }
  claim ink(text[from..to]) == ink(text)

  filter_none(text[..from], byte => not is_gap(byte))
  filter_none(text[to..], byte => not is_gap(byte))
  prove text == text[..from] + text[from..to] + text[to..]
}

// If the ink of `whole` is that of two texts in turn, it shows them both and all that they show.
pub proof fn joining_hides_nothing(first: [u8], second: [u8], whole: [u8]) {
  require ink(whole) == ink(first) + ink(second)
  claim shows(whole, first) and shows(whole, second)

  prove appears_at(ink(whole), ink(first), 0)
  prove appears_at(ink(whole), ink(second), ink(first).size)
}

pub proof fn showing_carries_over(whole: [u8], part: [u8], words: [u8]) {
  about shows(whole, part), shows(part, words)
  claim if shows(whole, part) and shows(part, words) { shows(whole, words) }

  prove every outer in 0..ink(whole).size + 1 {
    every inner in 0..ink(part).size + 1 {
      if appears_at(ink(whole), ink(part), outer) and appears_at(ink(part), ink(words), inner) {
        appears_at(ink(whole), ink(words), outer + inner)
      }
    }
  }
}
