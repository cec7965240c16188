import ./helpers { handout_at }

// Returns the entries in a paperback reader's contents.
fn contents(source: Str, since: Str = "1", at: Str = "ch 2") -> List<Text> {
  printed = handout_at(at, source, since: since)
  below = printed.cut_text("# Contents\n\n").1 else return []
  below.cut_text("\n\n").0.lines().map(entry => "{entry}")
}

const passage = "[[spoiler ch 1]]Why?[[/spoiler]]"

test "a passage tags its own section, and not those above or beside it" {
  expect contents("## A\na\n### B\nb {passage}\n#### C\nc\n## D\n{passage}")
    == ["- A", "  - B *(changed)*", "    - C", "- D *(new)*"]
}

test "a passage is a difference even if it's a repeat, a label or punctuation" {
  added = each("Why?", "1984.", "?!", "***")
  expect contents("## A\nWhy?{each(" ", "\n\n")}[[spoiler ch 1]]{added}[[/spoiler]]")
    == ["- A *(changed)*"]
}

test "headings with the same words are told apart" {
  expect contents("## A\n{passage}\n## A\nWhy?\n## A\nWhy?\n{passage}")
    == ["- A *(new)*", "- A", "- A *(changed)*"]
  expect contents("[[character a: Ann]]\n## A\n## Contents\n{passage}\n## Characters\n{passage}")
    == ["- A", "- Contents *(new)*", "- Characters *(new)*"]
}

test "blank lines, characters and passages that are still hidden are no difference" {
  between = each(
    "[[spoiler ch 1]]\n\n[[/spoiler]]",
    "[[character a from ch 1: Ann]] Kind.\n",
    "[[spoiler ch 2]]Why?[[/spoiler]]",
  )

  expect contents("## A\na\n{between}\nb") == ["- A"]
}

test "a name is a difference unless it has changed back" {
  source = """
    [[character a: Ann]]
    [[character a from ch 1: the ghost]]
    [[character a from ch 2: Ann]]
    ## On [[name a]]
    ## B
    Who is [[name a]]?
    """
  expect contents(source) == ["- On the ghost *(changed)*", "- B *(changed)*"]
  expect contents(source, at: "ch 3") == ["- On Ann", "- B"]
}

test "a line that comes to the very same words is no difference" {
  names = "[[character a: Ann Reed]]\n[[character a from ch 1: Ann]]"
  expect contents("{names}\n## A\n[[name a]][[spoiler ch 1]] Reed[[/spoiler]]") == ["- A"]
}

test "a heading that was the title last time isn't new" {
  expect contents("{passage}\n# Guide\na\n## B") == ["- Guide", "  - B"]
  expect contents("{passage}\n# Guide\na {passage}\n## B") == ["- Guide *(changed)*", "  - B"]
}

test "a section's own text runs on through a block's # lines" {
  expect contents("## A\n```\na\n## B\n{passage}\n```") == ["- A *(changed)*"]
}

test "a fence that stands in for a hidden one tags nothing, and the real one does" {
  source = "## A\n```\na\n[[spoiler ch 2]]\n```\n## B\n{passage}"
  expect contents(source) == ["- A", "- B *(new)*"]
  expect contents(source, since: "ch 2", at: "ch 3") == ["- A *(changed)*", "- B"]
}

test "a later position last time doesn't point at what's still hidden" {
  source = """
    [[character a: Ann]]
    [[character a from paperback 12: the thief]]
    ## A
    Who is [[name a]]?
    ## B
    b [[spoiler paperback 12]]Why?[[/spoiler]]
    """
  expect contents(source, since: each("13", "ch 3", "end"), at: each("1", "ch 2", "12"))
    == ["- A", "- B"]
}
