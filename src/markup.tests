import ./helpers { mistake_in }
import ./pieces { Part }
import ./samples { paperback, sample_book }

fn parts(text: Str) -> List<Part> { read(sample_book(), text).pieces.map(piece => piece.part) }

test "marks lie between the pieces" {
  markup = read(sample_book(), "\u{feff}a [[Spoiler paperback 12]]b\r\n\r\n  c[[/spoiler]]")
  expect markup.pieces.map(piece => piece.line) == [1, 1, 2, 3, 3]
  expect markup.pieces.map(piece => piece.part)
    == [:text("a "), :text("b"), :blank, :indent("  "), :text("c")]
  expect markup.marks == [
    :open(Opening { line: 1, at: 1, point: :place(paperback, 12) }),
    :close(Closing { line: 3, at: 5 }),
  ]
}

test "bullets, list numbers and punctuation are told from words" {
  lead = each("- ", "12. ", "> 3) ", "**", "**1.** ", "_A_.\t", "(b) ", "- 2) ", "1.a) (z)")
  expect parts("{lead}[[spoiler ch 1]]Why[[/spoiler]]?")
    == [:filler(lead), :text("Why"), :filler("?")]
  expect parts("* * *") == [:ornament("* * *")]
}

test "what's nearly a label is ordinary text" {
  lead = each("Q1. ", "ii. ", "1a. ", "é. ", "1 ", "A ", "1: ", "1 . ", "1.2 ", "1. Why ", "1. “")
  expect parts("{lead}[[spoiler ch 1]]Why") == [:text(lead), :text("Why")]
}

test "a list number alone before a mark goes with the passage" {
  expect read(sample_book(), "3. [[spoiler ch 1]]").marks
    == [:open(Opening { line: 1, at: 0, point: :chapter(0), takes_label: true })]
}

test "a mark that lost a bracket is refused" {
  line = each(
    "[spoiler ch 2]",
    "[ SPOILER ch 2]]",
    "[\tspoiler ch 2]",
    "[\u{a0}spoiler ch 2]",
    "[character a from ch 2: the thief] Caught at last.",
    "[[spoiler ch 2]",
    "[/spoiler]",
    "spoiler ch 2]]",
    "[[spoiler\nch 2]]",
  )
  expect mistake_in("ok\n{line}") == Mistake { line: 2, cause: :markup(:broken_brackets) }
}

test "a misspelled mark is refused" {
  expect mistake_in(each("[[spoilr ch 2]]", "[[]]", "[[/spoiler ch 2]]"))
    == Mistake { line: 1, cause: :markup(:unknown_mark) }
  expect mistake_in("[[spoiler]]") == Mistake { line: 1, cause: :point(:not_a_point) }
  expect mistake_in("[[spoiler ch 9]]") == Mistake { line: 1, cause: :point(:unknown_chapter) }
}

test "links and escaped brackets are plain text" {
  line = each(
    "[a link](there)",
    "[character map from the film: part 1](there)",
    `\[\[spoilers ahead\]\]`,
    `\[character a from ch 2: A]`,
  )
  expect parts(line) == [:text(line)]
}
