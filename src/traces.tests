// Checks that a handout doesn't show where something is hidden.
import ./helpers { handout_at }
import ./mistakes { Mistake }

const labeled = """
  # Guide

  ## The keeper's return

  **1.** [[spoiler ch 3]]Why did he come back?[[/spoiler]]
  a. [[spoiler ch 3]]Who knew?[[/spoiler]]
  (b) [[spoiler end]]Who lied?[[/spoiler]]
  - 2) [[spoiler end]]Was it fair?[[/spoiler]]

  ## The town

  **3.** Would you live there?
  """

test "a hidden question takes its label and its heading with it" {
  expect handout_at("31", labeled)
    == "# Guide\n\n## Contents\n\n- The town\n\n## The town\n\n**3.** Would you live there?\n"
  expect handout_at("61", labeled) == """
    # Guide

    ## Contents

    - The keeper's return
    - The town

    ## The keeper's return

    **1.** Why did he come back?
    a. Who knew?

    ## The town

    **3.** Would you live there?

    """
}

test "a hidden passage that looks like a label takes its heading with it" {
  answer = each("1984.", "K.")
  source = "## The code\n[[spoiler ch 3]]{answer}[[/spoiler]]\n\n---"
  expect handout_at("ch 3", source) == ""
  expect handout_at("end", source)
    == "## Contents\n\n- The code\n\n## The code\n\n{answer}\n\n---\n"
}

const wrapped = """
  [[character edda: Edda Voss]] The pilot ([[spoiler ch 3]]and the thief[[/spoiler]]).
  [[character tom: Tom]] [[spoiler ch 3]]Drowns[[/spoiler]].

  Is [[name edda]] **[[spoiler ch 3]]still[[/spoiler]]** trusted (by you)?
  """

test "a hidden passage leaves no empty brackets, stars or description" {
  expect handout_at("60", wrapped) == """
    Is Edda Voss trusted (by you)?

    ## Characters

    - **Edda Voss**: The pilot.
    - **Tom**

    """
  expect handout_at("61", wrapped) == """
    Is Edda Voss **still** trusted (by you)?

    ## Characters

    - **Edda Voss**: The pilot (and the thief).
    - **Tom**: Drowns.

    """
}

// In `line`, < and > stand for the marks of a passage. Returns it as hidden and as shown.
fn hidden_and_shown(line: Str) -> (Text, Text) {
  source = line.replace("<", "[[spoiler ch 3]]").replace(">", "[[/spoiler]]")
  (handout_at("1", source).trim(), handout_at("end", source).trim())
}

test hidden_and_shown {
  "a (**_<b>_**) c" => ("a c", "a (**_b_**) c")
  "(<a>)"           => ("", "(a)")
  "- (<K.>)"        => ("", "- (K.)")
  "é*<b>*é"         => ("éé", "é*b*é")
  "a *<b>*_<c>_ d"  => ("a d", "a *b*_c_ d")
  "a *<b>*<c>* d"   => ("a d", "a *b*c* d")
  "**a *<b>***"     => ("**a **", "**a *b***")
}

test "only a matching pair that's directly around a passage on one line goes with it" {
  expect hidden_and_shown("a (b <c>) d").0 == "a (b) d"
  expect hidden_and_shown("a ( <b>) c").0 == "a () c"
  expect hidden_and_shown("a (*<b>)* c").0 == "a (*)* c"
  expect hidden_and_shown("a “*<b>*” c").0 == "a “” c"
  expect hidden_and_shown("a (<b><c>) d").0 == "a () d"
  expect hidden_and_shown("a (<b\nc>) d").0 == "a (\n) d"
}

test "a description is left out unless it has a letter or a digit" {
  expect handout_at("1", "[[character a: A]] ?!\n[[character a: A]] B.\n[[character a: A]] 7")
    == "## Characters\n\n- **A**: B. 7\n"
}

test "the label on a fence doesn't give away the heading above it" {
  source = "## Twist\n```text\n[[spoiler ch 3]]It was me.[[/spoiler]]\n```"
  expect handout_at("1", source) == ""
  expect handout_at("end", source).ends_with("## Twist\n\n```text\nIt was me.\n```\n")
}

test "a mark doesn't take the fence before it for a label" {
  opener = each("```", "```text")
  expect handout_at("1", "{opener}[[spoiler ch 3]]\na[[/spoiler]]\nb\n```") == "{opener}\nb\n```\n"
}

test "a block whose end is hidden doesn't swallow the contents and the characters" {
  source = "[[character a: A]]\n\n~~~~\na [[spoiler ch 3]]b\n~~~~\n\n## B\nc"
  expect handout_at("1", source)
    == "~~~~\na\n~~~~\n\n## Contents\n\n- B\n\n## Characters\n\n- **A**\n\n## B\n\nc\n"
}

test "a hidden fence can't turn the headings after it into text for everyone" {
  source = "[[spoiler ch 3]]\n~~~\na\n[[/spoiler]]\n## Twist\n[[spoiler ch 3]]b[[/spoiler]]"
  expect handout_at("1", source) fails Mistake { line: 4, cause: :markup(:closed_in_block) }
  expect handout_at("1", "[[spoiler ch 3]]~~~\na\n~~~[[/spoiler]]\nb") == "b\n"
  expect handout_at("1", "[[spoiler ch 3]]a\n[[/spoiler]]~~~\nb\n~~~") == "~~~\nb\n~~~\n"
}

test "an indented block is followed like any other" {
  expect handout_at("1", "  ~~~\na [[spoiler ch 3]]b\n  ~~~\n## B").starts_with("  ~~~\na\n  ~~~\n")
}

test "a mark doesn't take the passage before it for a label" {
  expect handout_at("ch 2", "[[spoiler ch 1]]K.[[/spoiler]][[spoiler ch 3]]\nb") == "K.\n"
}

// README.md gives this among the limits.
test "a passage that looks like a label waits for the hidden words in its section" {
  source = "## A\n[[spoiler ch 1]]K.[[/spoiler]]\n[[spoiler ch 3]]b[[/spoiler]]"
  expect handout_at("ch 2", source) == ""
  expect handout_at("end", source).ends_with("## A\n\nK.\nb\n")
}

test "a heading is the title while all above it is hidden" {
  source = "[[spoiler ch 3]]a[[/spoiler]]\n# T\nb"
  expect handout_at("1", source) == "# T\n\nb\n"
  expect handout_at("end", source) == "a\n\n# Contents\n\n- T\n\n# T\n\nb\n"
}

test "a hidden passage leaves no gap inside a description's brackets" {
  source = "[[character a: A]] The pilot (a widow [[spoiler ch 3]]and a thief[[/spoiler]])."
  expect handout_at("1", source) == "## Characters\n\n- **A**: The pilot (a widow).\n"
}

test "a block in a list doesn't end an unclosed mark" {
  expect handout_at("1", "a [[spoiler ch 3]]\n- ```\n  # Edda\n  ```\ndid it") == "a\n"
}

test "neither a block in a list nor a centered divider gives away a later heading" {
  above = each("1. ```\n   a\n   ```\n", "a\n\n        ~~~\n")
  expect handout_at("1", "{above}## Twist\n[[spoiler ch 3]]b[[/spoiler]]") == above
}

test "an unindented ~~~ opens a block, in which nothing is a heading" {
  expect handout_at("1", "a\n\n~~~\n## B\n[[spoiler ch 3]]b[[/spoiler]]") == "a\n\n~~~\n## B\n"
}

test "beside quotes or stars, a space goes only if it's inside the mark" {
  (left, right) = each(("“", "”"), ("\"", "\""), ("*", "*"))
  expect hidden_and_shown("{left}a <b>{right}").0 == "{left}a {right}"
  expect hidden_and_shown("{left}a< b>{right}") == ("{left}a{right}", "{left}a b{right}")
}
