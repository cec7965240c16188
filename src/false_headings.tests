// Checks that a line which isn't a heading never ends an unclosed mark, and that a heading is
// refused if it's in a style that would hide nothing.
import server/scenarios
import ./commands { expect_mistake_on }
import ./helpers { handout_at, mistake_in, refused_line }
import ./pieces { Level }

test "a marked line that only looks like a heading is refused" {
  expect mistake_in(each("\n##A", "\n    ## A", "\n\u{a0}## A", "~~~\n## A") + " [[spoiler ch 3]]")
    == Mistake { line: 2, cause: :markup(:marked_non_heading) }
  expect mistake_in(`\#1 is [[spoiler ch 3]]A`) is none
}

test "a hashtag that begins with a name is refused" with scenarios {
  source = """
    [[character p: Edda]]

    ## Share it
    [[spoiler ch 4]]Post your verdict with the tag
    #[[name p]]DidIt
    Why did she sink the ship?

    """
  expect_mistake_on(5, source)
}

const cast = "\n\n[[character p: Edda]]"

test "a name or a reference is refused directly after a heading's #, whatever marks are between" {
  before = each("", "   ", "[[spoiler ch 1]]") + "#".repeat(each(1, 2, 6))
  between = each("", "[[spoiler ch 1]]", "[[spoiler ch 1]][[/spoiler]]", "\u{200b}")
  mark = each("[[name p]]", "[[Name p]] lives", "[[ref ch 2]]")
  expect refused_line("a\n{before}{between}{mark}{cast}") == 2
}

test "other lines with a # and a name are printed" {
  line = each(
    "## [[name p]] lives\n",
    `\#[[name p]]`,
    "#1[[name p]]",
    "#######[[name p]]",
    "    #[[name p]]",
    "> #[[name p]]",
    "```\n#[[name p]]\n```",
    "- ~~~\n  #[[name p]]\n  ~~~",
  )
  expect handout_at("1", "{line}\nb{cast}").contains(line.replace("[[name p]]", "Edda"))
}

// `plain` is what the line has in its place if it's written without marks.
table Insert  | written: Str                             | plain: Str {
  person      | "[[name p]]"                             | "Edda"
  reference   | "[[ref paperback 5]]"                    | "p. 5"
  opening     | "[[spoiler ch 1]]"                       | ""
  empty       | "[[spoiler ch 1]][[/spoiler]]"           | ""
  word        | "[[spoiler ch 1]]It[[/spoiler]]"         | "It"
  marked_name | "[[spoiler ch 1]][[name p]][[/spoiler]]" | "Edda"
}

const unclosed: List<Text> = ["### A\n[[spoiler ch 3]]a\n", "### A [[spoiler ch 3]]\n"]

// Says whether a reader in chapter 2 gets what's below these lines, or none if they're refused.
fn ends_mark(above: Str, lines: Str) -> Bool? {
  printed = handout_at("ch 2", "{above}{lines}\nBelow{cast}") catch Mistake { .. } { return none }
  printed.contains("Below")
}

test "a mark put anywhere in lines that aren't headings doesn't make them end an unclosed mark" {
  lines = each(
    "###DidIt",
    "####### b",
    "    # b",
    "\t# b",
    "```\n# b\n```",
    "~~~\n~~~ a\n# b\n~~~",
    "- ```\n  a\n  # b\n  ```",
    "```a```\n```\n# b\n```",
  )
  (above, insert) = (each(unclosed), each(Insert.all))
  for at in 0..=lines.size {
    if ends_mark(above, lines[..at] + insert.written + lines[at..]) == true {
      expect ends_mark(above, lines[..at] + insert.plain + lines[at..]) == true
    }
  }
}

test "a heading ends an unclosed mark wherever its own spoiler marks are" {
  (above, insert) = (each(unclosed), each(Insert.opening, Insert.empty))
  (before, heading) = (each("", "```\n# b\n```\n", "- ~~~\n  a\nb\n"), each("## B", "   #\tB ##"))
  for at in 0..=heading.size {
    expect ends_mark(above, before + heading[..at] + insert.written + heading[at..]) == true
  }
}

test "a line that only marks make a heading is refused where it would end an unclosed mark" {
  lines = each("#[[spoiler ch 1]]DidIt[[/spoiler]]", "```\n```[[ref ch 1]]\n# b")
  above = each(unclosed)
  expect refused_line("{above}{lines}\nBelow") == (above + lines).lines().size
}

test "elsewhere, a spoiler mark can stand for the space after a heading's #" {
  above = each("", "## A\n[[spoiler ch 3]]a[[/spoiler]]\n", "# A [[spoiler ch 1]]\n")
  expect handout_at("ch 2", "{above}##[[spoiler ch 1]]B\nb").ends_with("## B\n\nb\n")
}

test "a hashtag that begins with a passage can't end the mark on its heading" with scenarios {
  source = """
    ## Share it [[spoiler ch 4]]
    Post it with the tag
    #[[spoiler ch 1]]DidIt[[/spoiler]]
    Why did she sink the ship?

    """
  expect_mistake_on(3, source)
}

test "a heading in a quoted block is printed as text, and the one below it is listed" {
  block = "> ~~~\n> ## No swimming\n> ~~~\n"
  expect handout_at("11", "{block}\n##[[spoiler ch 1]]The storm\n\nWho sails?\n")
    == "{block}\n## Contents\n\n- The storm\n\n## The storm\n\nWho sails?\n"
}

test "an underlined heading is refused" with scenarios {
  expect_mistake_on(4, "# Guide\n\nAnn is the killer [[spoiler ch 3]]\n---\n\nWhy?\n")
}

test "a quoted heading is refused" with scenarios {
  expect_mistake_on(3, "# Guide\n\n> ## Ann is the killer [[spoiler ch 3]]\n\nWhy?\n")
}

// What may come before a heading in Markdown, and before the lines that continue it.
table Container | lead: Str | indent: Str {
  quote         | "> "      | "> "
  tight_quote   | ">"       | ">"
  dash          | "- "      | "  "
  plus          | "+  "     | "   "
  star          | "* "      | "  "
}

type Containers = List<Container> where 1 <= it.size <= 3

// Each of these ends outside any block.
const preambles: List<Text> = [
  "",
  "## A\na\n",
  "```\na\n```\n",
  "- ~~~\n  a\n",
  "> ```\n> a\n> ```\n",
  "> ```\n> a\n\n",
]

// Puts the heading below each preamble, with no mark and then with one at each place.
fn expect_refused_however_marked(heading: Str) {
  for above in preambles {
    last_line = (above + heading).lines().size
    expect refused_line("{above}{heading}\nWhy?") == last_line
    for at in 0..=heading.size {
      before = heading.first_bytes(at)
      expect refused_line("{above}{before}[[spoiler ch 3]]{heading[before.size..]}\nWhy?")
        == last_line
    }
  }
}

test "any underlined heading is refused at its underline, marked or not" {
  title = each("Edda", "1. Edda", "> Edda", `\# Edda`)
  underline = each("", "  ") + each("=", "-").repeat(each(3, 7)) + each("", " ", "\u{200b}")
  expect_refused_however_marked("{title}\n{underline}")
}

test "any heading in quotes or lists is refused, marked or not" (
  containers: Containers,
  level: Level,
  has_tab: Bool,
) {
  lead = containers.map(container => container.lead).join("")
  expect_refused_however_marked(lead + "#".repeat(level) + if has_tab { "\tE" } else { " E" })
}

test "a heading after a list number is refused only if it's marked" {
  lead = each("1. ", "> 12) ", "1. - ")
  expect refused_line("{lead}## Edda [[spoiler ch 3]]") == 1
  expect refused_line("{lead}# of bells?") is none
  expect refused_line("• ## Edda") == 1
}

test "a quoted block goes on past a lone mark or an empty line of its quote" {
  gap = each("[[spoiler ch 3]]", "[[spoiler ch 3]] ", ">")
  expect refused_line("> - ```\n{gap}\n>   # a\n>   ```\n> # Edda") == 5
}

test "a block may show any kind of heading, whatever it's inside" (containers: Containers) {
  lead = containers.map(container => container.lead).join("")
  indent = containers.map(container => container.indent).join("")
  inside = ["a", "===", "b", "---", "# c", "> ## d", "- ## e", "> ```", "# f", "```"]
  block = "{lead}```text\n" + inside.map(line => "{indent}{line}\n").join("")
  expect handout_at("1", block) == block
  expect refused_line("{block}{lead}## Edda") == inside.size + 2
}

test "rules, and text that only resembles a heading, are accepted" {
  source = each(
    "---",
    "a\n\n---",
    "## A\n---",
    "a\n[[spoiler ch 3]]\n===",
    "[[spoiler ch 3]]a\n[[/spoiler]]\n---",
    "[[character a: A]]\n---",
    "[[ref ch 3]]\n---",
    "1.\n---",
    "a\n\n---\n---",
    "```\na\n```\n---",
    "a\n--",
    "a\n-=-",
    "a\n- - -",
    "a\n***",
    "a\n--- b",
    "a\n---[[ref ch 3]]",
    "- #1 on the list",
    `> \# a`,
    "- ####### a",
    "- a # b",
    "*# of bells*",
    "-> # a",
    "- #[[ref ch 3]] a",
  )
  expect refused_line(source) is none
}
