import ./mistakes { Mistake }
import ./samples { paperback, sample_book }

// Returns the words that a reader at this position is given. A `|` in the source is a line break.
fn words_at(position: book.Position, source: Str) -> Text {
  novel = sample_book()
  pieces =
    read(novel, source.replace("|", "\n")).trim(novel, Reader { edition: paperback, position })
  pieces.filter_map(piece => if piece.part is :text(text) { text.trim() } else { none }).join(" ")
}

fn words_at_start(source: Str) -> Text { words_at(:chapter(0), source) }

test "an unclosed mark hides the rest of its section, with its subsections" {
  source = "## A|a [[spoiler ch 1]] b|c|### B|d|## C|e"
  expect words_at_start(source) == "A a C e"
  expect words_at(:chapter(1), source) == "A a b c B d C e"
  expect words_at_start("### A|a|[[spoiler ch 1]]|b|# B|c") == "A a B c"
  expect words_at_start("a|[[spoiler ch 1]]|b|### A|c") == "a A c"
  expect words_at_start("# A|a|[[spoiler ch 1]]|b|## B|c") == "A a"
  expect words_at_start("a [[spoiler ch 1]]") == "a"
}

test "a later pair of marks doesn't close an unclosed one" {
  expect words_at(:chapter(1), "# A|[[spoiler ch 3]] a [[spoiler ch 1]] b [[/spoiler]] c|# B|d")
    == "A B d"
  expect words_at(:chapter(1), "# A|[[spoiler ch 3]] a|# B|[[spoiler ch 1]] b [[/spoiler]] c")
    == "A B b c"
}

test "a mark on a heading or just above it hides that whole section" {
  marked = each(
    "## B [[spoiler ch 1]]|b",
    "[[spoiler ch 1]]## B|b",
    "[[spoiler ch 1]]||## B|b",
    "## Who is [[spoiler ch 1]]B[[/spoiler]]?|b",
    "[[spoiler ch 1]]|## B|[[/spoiler]]|b",
    "[[spoiler ch 1]]|## B|b|[[/spoiler]]",
  )
  expect words_at_start("## A|a|{marked}|### C|c|## D|d") == "A a D d"
}

test "a mark is still just above a heading with a space after it, or a label before it" {
  line = each("", "|--- ", "*** ", "> ", "3. ") + "[[spoiler ch 1]]" + each("", " ", "\u{a0}")
  expect words_at_start("## A|a|{line}|## B|b|## C|c") == "A a C c"
  expect words_at_start("## A|a [[spoiler ch 1]] |## B|b|## C|c") == "A a C c"
  expect words_at_start("## A|a|[[spoiler ch 1]]1984.|## B|b") == "A a B b"
}

test "a mark on a subheading leaves the rest of the outer section" {
  expect words_at_start("## A|a|### B [[spoiler ch 1]]|b|### C|c") == "A a C c"
}

test "a mark can be closed in a subsection or just before a heading, but not in the next section" {
  expect words_at_start("## A|[[spoiler ch 1]] a|### B|b [[/spoiler]]|### C|c") == "A C c"
  expect words_at_start("## A|[[spoiler ch 1]] a|[[/spoiler]]## B|b") == "A B b"
  expect words_at_start("## A|[[spoiler ch 1]] a|## B|b [[/spoiler]]") fails Mistake { line: 4, .. }
}

test "what only looks like a heading doesn't end a section" {
  lookalike = each(
    "#1 suspect",
    "    # b",
    "\t# b",
    "~~~|~~~ x|# b|~~~",
    "####### b",
    "```|# b|```",
    "~~~~|~~~|# b|~~~~",
  )
  expect words_at_start("# A|[[spoiler ch 1]] a|{lookalike}|c|# B|d") == "A B d"
}

test "code within a line doesn't open a block" {
  expect words_at_start("# A|[[spoiler ch 1]] a|```b``` c|# B|d") == "A B d"
}

test "a mark on a heading isn't reported as unclosed" {
  expect read(sample_book(), "## A [[spoiler ch 1]]\na").unclosed_marks().is_empty()
}

test "an empty passage before the # hides its heading" {
  expect words_at_start("## A|a|[[spoiler ch 1]][[/spoiler]]## B|b|## C|c") == "A a C c"
}
