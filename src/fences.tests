// Checks that a block begins and ends where Markdown says, since that decides what's a heading.
import ./helpers { handout_at, refused_line }

// What comes before a block's opening fence, and before its other lines.
table Setting | lead: Str   | indent: Str {
  plain       | ""          | ""
  indented    | "  "        | "  "
  bullet      | "- "        | "  "
  number      | "12) "      | "    "
  sublist     | "1. * "     | "     "
  in_item     | "1. a\n   " | "   "
  deep_item   | "- a\n\t"   | "\t"
  quote       | "> "        | "> "
  code        | "    "      | "    "
}

// Returns the top of each kind of block, and the rest of it.
fn each_block(setting: Setting) -> (Text, Text) {
  (marks, label) = each(("```", ""), ("````", "text"), ("~~~", ""), ("~~~", " `a`"))
  lookalike = each("b", "    {marks}", "{marks} b", "```~~~", "~~~```")
  rest = [lookalike, "# Edda", marks].map(line => "{setting.indent}{line}\n").join("")
  ("{setting.lead}{marks}{label}\n{setting.indent}a", "\n{rest}")
}

test "no line of a block ends an unclosed mark, and the heading after it does" {
  (top, rest) = each_block(each(Setting.all))
  expect handout_at("1", "[[spoiler ch 3]]\n{top}{rest}Edda\n## B\nb")
    == "## Contents\n\n- B\n\n## B\n\nb\n"
}

test "a hidden section stays hidden after any block" {
  (top, rest) = each_block(each(Setting.all))
  expect handout_at("1", "{top}{rest}## Twist\n[[spoiler ch 3]]b") == top + rest
}

test "a fence that's printed for a hidden one is in the same list item as its block" {
  setting = each(Setting.all)
  (top, rest) = each_block(setting)
  printed = handout_at("1", "{top}[[spoiler ch 3]]{rest}## B").cut_text("\n\n## Contents").0

  // The heading ends any block that's sure to be in a list, a quote or indented text.
  needs_closer = setting is :plain | :indented | :in_item
  expect printed == if needs_closer { "{top}\n{rest.lines()[3]}" } else { top }
}

test "an unclosed mark in a block hides the text after the block too" {
  source = """
    # Guide

    ## The verse

    ~~~
    The bell rang.
    [[spoiler ch 3]]Tomas pulled the rope.
    # Second verse
    ~~~

    Who wrote it?

    ## The town

    Who runs it?

    """
  expect handout_at("1", source) == """
    # Guide

    ## Contents

    - The verse
    - The town

    ## The verse

    ~~~
    The bell rang.
    ~~~

    ## The town

    Who runs it?

    """
}

test "a closing mark is in a block until the text of the line that ends it" {
  (top, end) = each(("~~~", "~~~"), ("- ~~~", "  ~~~"), ("- ~~~", "b"))
  expect refused_line("[[spoiler ch 3]]a\n{top}\n[[/spoiler]]{end.trim()}") == 3
  expect refused_line("[[spoiler ch 3]]a\n{top}\n{end}[[/spoiler]]") is none
}
