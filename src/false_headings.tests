// Checks that a line which isn't a heading never ends an unclosed mark.
import server/scenarios
import ./main { expect_mistake_on }
import ./traces { handout_at, refused_line }

test "a hashtag that begins with a name is refused" with scenarios {
  source = """
    [[character p: Edda]]

    ## Share it
    [[spoiler ch 4]]Post your verdict with the tag
    #[[name p]]DidIt
    Why did she sink the ship?

    """
  expect_mistake_on(5, source)
}

const cast = "\n\n[[character p: Edda]]"

test "a name or a reference is refused directly after a heading's #, whatever marks are between" {
  before = each("", "   ", "[[spoiler ch 1]]") + "#".repeat(each(1, 2, 6))
  between = each("", "[[spoiler ch 1]]", "[[spoiler ch 1]][[/spoiler]]", "\u{200b}")
  mark = each("[[name p]]", "[[Name p]] lives", "[[ref ch 2]]")
  expect refused_line("a\n{before}{between}{mark}{cast}") == 2
}

test "other lines with a # and a name are printed" {
  line = each(
    "## [[name p]] lives\n",
    `\#[[name p]]`,
    "#1[[name p]]",
    "#######[[name p]]",
    "    #[[name p]]",
    "> #[[name p]]",
    "```\n#[[name p]]\n```",
    "- ~~~\n  #[[name p]]\n  ~~~",
  )
  expect handout_at("1", "{line}\nb{cast}").contains(line.replace("[[name p]]", "Edda"))
}

// `plain` is what the line has in its place if it's written without marks.
table Insert  | written: Str                             | plain: Str {
  person      | "[[name p]]"                             | "Edda"
  reference   | "[[ref paperback 5]]"                    | "p. 5"
  opening     | "[[spoiler ch 1]]"                       | ""
  empty       | "[[spoiler ch 1]][[/spoiler]]"           | ""
  word        | "[[spoiler ch 1]]It[[/spoiler]]"         | "It"
  marked_name | "[[spoiler ch 1]][[name p]][[/spoiler]]" | "Edda"
}

const unclosed: List<Text> = ["### A\n[[spoiler ch 3]]a\n", "### A [[spoiler ch 3]]\n"]

// Says whether a reader in chapter 2 gets what's below these lines, or none if they're refused.
fn ends_mark(above: Str, lines: Str) -> Bool? {
  printed = handout_at("ch 2", "{above}{lines}\nBelow{cast}") catch Mistake { .. } { return none }
  printed.contains("Below")
}

test "a mark put anywhere in lines that aren't headings doesn't make them end an unclosed mark" {
  lines = each(
    "###DidIt",
    "####### b",
    "    # b",
    "\t# b",
    "```\n# b\n```",
    "~~~\n~~~ a\n# b\n~~~",
    "- ```\n  a\n  # b\n  ```",
    "```a```\n```\n# b\n```",
  )
  (above, insert) = (each(unclosed), each(Insert.all))
  for at in 0..=lines.size {
    if ends_mark(above, lines[..at] + insert.written + lines[at..]) == true {
      expect ends_mark(above, lines[..at] + insert.plain + lines[at..]) == true
    }
  }
}

test "a heading ends an unclosed mark wherever its own spoiler marks are" {
  (above, insert) = (each(unclosed), each(Insert.opening, Insert.empty))
  (before, heading) = (each("", "```\n# b\n```\n", "- ~~~\n  a\nb\n"), each("## B", "   #\tB ##"))
  for at in 0..=heading.size {
    expect ends_mark(above, before + heading[..at] + insert.written + heading[at..]) == true
  }
}

test "a line that only marks make a heading is refused where it would end an unclosed mark" {
  lines = each("#[[spoiler ch 1]]DidIt[[/spoiler]]", "```\n```[[ref ch 1]]\n# b")
  above = each(unclosed)
  expect refused_line("{above}{lines}\nBelow") == (above + lines).lines().size
}

test "elsewhere, a spoiler mark can stand for the space after a heading's #" {
  above = each("", "## A\n[[spoiler ch 3]]a[[/spoiler]]\n", "# A [[spoiler ch 1]]\n")
  expect handout_at("ch 2", "{above}##[[spoiler ch 1]]B\nb").ends_with("## B\n\nb\n")
}

test "a hashtag that begins with a passage can't end the mark on its heading" with scenarios {
  source = """
    ## Share it [[spoiler ch 4]]
    Post it with the tag
    #[[spoiler ch 1]]DidIt[[/spoiler]]
    Why did she sink the ship?

    """
  expect_mistake_on(3, source)
}

test "a heading in a quoted block is printed as text, and the one below it is listed" {
  block = "> ~~~\n> ## No swimming\n> ~~~\n"
  expect handout_at("11", "{block}\n##[[spoiler ch 1]]The storm\n\nWho sails?\n")
    == "{block}\n## Contents\n\n- The storm\n\n## The storm\n\nWho sails?\n"
}
