// Checks that a heading or a mark is refused if it's in a style that would hide nothing.
import server/scenarios
import ./main { expect_mistake_on }
import ./pieces { Level }
import ./traces { handout_at, refused_line }

test "an underlined heading is refused" with scenarios {
  expect_mistake_on(4, "# Guide\n\nAnn is the killer [[spoiler ch 3]]\n---\n\nWhy?\n")
}

test "a quoted heading is refused" with scenarios {
  expect_mistake_on(3, "# Guide\n\n> ## Ann is the killer [[spoiler ch 3]]\n\nWhy?\n")
}

test "a mark in curly brackets is refused" with scenarios {
  expect_mistake_on(5, "# Guide\n\n## Questions\n\n\{\{spoiler ch 3}}Ann is the killer\n")
}

// What may come before a heading in Markdown, and before the lines that continue it.
table Container | lead: Str | indent: Str {
  quote         | "> "      | "> "
  tight_quote   | ">"       | ">"
  dash          | "- "      | "  "
  plus          | "+  "     | "   "
  star          | "* "      | "  "
}

type Containers = List<Container> where 1 <= it.size <= 3

// Each of these ends outside any block.
const preambles: List<Text> = [
  "",
  "## A\na\n",
  "```\na\n```\n",
  "- ~~~\n  a\n",
  "> ```\n> a\n> ```\n",
  "> ```\n> a\n\n",
]

// Puts the heading below each preamble, with no mark and then with one at each place.
fn expect_refused_however_marked(heading: Str) {
  for above in preambles {
    last_line = (above + heading).lines().size
    expect refused_line("{above}{heading}\nWhy?") == last_line
    for at in 0..=heading.size {
      before = heading.first_bytes(at)
      expect refused_line("{above}{before}[[spoiler ch 3]]{heading[before.size..]}\nWhy?")
        == last_line
    }
  }
}

test "any underlined heading is refused at its underline, marked or not" {
  title = each("Edda", "1. Edda", "> Edda", `\# Edda`)
  underline = each("", "  ") + each("=", "-").repeat(each(3, 7)) + each("", " ", "\u{200b}")
  expect_refused_however_marked("{title}\n{underline}")
}

test "any heading in quotes or lists is refused, marked or not" (
  containers: Containers,
  level: Level,
  has_tab: Bool,
) {
  lead = containers.map(container => container.lead).join("")
  expect_refused_however_marked(lead + "#".repeat(level) + if has_tab { "\tE" } else { " E" })
}

test "a heading after a list number is refused only if it's marked" {
  lead = each("1. ", "> 12) ", "1. - ")
  expect refused_line("{lead}## Edda [[spoiler ch 3]]") == 1
  expect refused_line("{lead}# of bells?") is none
  expect refused_line("• ## Edda") == 1
}

test "a quoted block goes on past a lone mark or an empty line of its quote" {
  gap = each("[[spoiler ch 3]]", "[[spoiler ch 3]] ", ">")
  expect refused_line("> - ```\n{gap}\n>   # a\n>   ```\n> # Edda") == 5
}

test "a block may show any kind of heading, whatever it's inside" (containers: Containers) {
  lead = containers.map(container => container.lead).join("")
  indent = containers.map(container => container.indent).join("")
  inside = ["a", "===", "b", "---", "# c", "> ## d", "- ## e", "> ```", "# f", "```"]
  block = "{lead}```text\n" + inside.map(line => "{indent}{line}\n").join("")
  expect handout_at("1", block) == block
  expect refused_line("{block}{lead}## Edda") == inside.size + 2
}

test "curly brackets are refused just where a single square one is" {
  before = each("", "a ", "## A ", "~~~\n", `\`, "[[character a: A]] ", "[[character a: ")
  mark = each("", " ", "\u{a0}", "\u{200b}") + each("spoiler ch 3", "SPOILER", "/spoiler", "spoil")
  after = if before.ends_with(": ") { " Edda]]" } else { " Edda" }
  expect refused_line("{before}\{{mark}}{after}") == refused_line("{before}[{mark}]{after}")
}

test "rules, and text that only resembles a heading, are accepted" {
  source = each(
    "---",
    "a\n\n---",
    "## A\n---",
    "a\n[[spoiler ch 3]]\n===",
    "[[spoiler ch 3]]a\n[[/spoiler]]\n---",
    "[[character a: A]]\n---",
    "[[ref ch 3]]\n---",
    "1.\n---",
    "a\n\n---\n---",
    "```\na\n```\n---",
    "a\n--",
    "a\n-=-",
    "a\n- - -",
    "a\n***",
    "a\n--- b",
    "a\n---[[ref ch 3]]",
    "- #1 on the list",
    `> \# a`,
    "- ####### a",
    "- a # b",
    "*# of bells*",
    "-> # a",
    "- #[[ref ch 3]] a",
  )
  expect refused_line(source) is none
}
