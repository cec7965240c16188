import ./helpers { handout_at }
import ./mistakes { Mistake }

test "a passage appears once its point is passed" {
  source = "a\n\n[[spoiler paperback 12]]\nb\n\nc\n[[/spoiler]]\n\nd\n"
  expect handout_at("12", source) == "a\n\nd\n"
  expect handout_at("13", source) == "a\n\nb\n\nc\n\nd\n"
  expect handout_at("0:59:59", source, "audio") == "a\n\nd\n"
  expect handout_at("1:00:00", source, "audio") == "a\n\nb\n\nc\n\nd\n"
}

test "a passage inside another waits for both points" {
  source =
    "[[spoiler ch 2]]a [[spoiler ch 1]]b[[/spoiler]] [[spoiler ch 3]]c[[/spoiler]] d[[/spoiler]]"
  expect handout_at("ch 2", source) == ""
  expect handout_at("ch 3", source) == "a b d\n"
  expect handout_at("end", source) == "a b c d\n"
}

test "hidden words leave no gap in their line" {
  secret = "[[spoiler end]]secret[[/spoiler]]"
  expect handout_at("1", "{secret} a {secret} b {secret}, c {secret}") == "a b, c\n"
  expect handout_at("1", "- a\n- {secret}?\n  2. {secret}\n  - b  ") == "- a\n  - b  \n"
}

test "a mark can't be closed unless it's open" {
  expect handout_at("1", "a\n[[/spoiler]]") fails Mistake { line: 2, .. }
}

test "headings are set off alike, whatever was hidden around them" {
  expect handout_at("1", "a\n## A\nb [[spoiler end]] c\n\n##  B \n\n\nd")
    == "a\n\n## Contents\n\n- A\n- B\n\n## A\n\nb\n\n## B\n\nd\n"
}

const sectioned = """
  # Title
  Welcome.
  ## Early
  ### The bell
  Who rang it?
  ### The funeral
  [[spoiler ch 2]]Who wept?[[/spoiler]]

  ---
  ## Late
  ### The trial [[spoiler ch 3]]
  Was it fair?
  ## Did you like it?
  """

test "neither a hidden heading nor an emptied section is in the contents" {
  expect handout_at("1", sectioned) == """
    # Title

    Welcome.

    ## Contents

    - Early
      - The bell
    - Did you like it?

    ## Early

    ### The bell

    Who rang it?

    ## Did you like it?

    """
}

test "sections join the contents as they get something to read" {
  expect handout_at("ch 3", sectioned).contains("  - The bell\n  - The funeral\n- Did you")
  expect handout_at("ch 3", sectioned).contains("Who wept?\n\n---\n")
  expect handout_at("end", sectioned).contains("  - The funeral\n- Late\n  - The trial\n- Did you")
}

test "the title stays when all else is hidden" {
  expect handout_at("1", "\n# Title\n[[spoiler ch 1]]\n## A\na") == "# Title\n"
  expect handout_at("1", "") == ""
}

test "references are given in the reader's edition" {
  source = "  [[ref paperback 21]] and [[ref ch 3]]."
  expect handout_at("1", source) == "  p. 21 and chapter 3 (p. 31).\n"
  expect handout_at("0:00:00", source, "audio") == "  about 0:40:00 and chapter 3 (1:00:00).\n"
}

const masked = """
  [[character ringer from ch 3: Edda Voss]] She rang it as a warning.
  - [[character edda: Edda Voss]] The harbor pilot.
  [[character ringer from paperback 5: the bell ringer]] Heard on [[ref paperback 11]].
  [[character tom from audio 2:10:00: Tom]]

  [[Name ringer]] wakes [[name edda]].
  """

test "a character's name changes as their identity comes out" {
  expect handout_at("6", masked) == """
    The bell ringer wakes Edda Voss.

    ## Characters

    - **Edda Voss**: The harbor pilot.
    - **the bell ringer**: Heard on p. 11.

    """
  expect handout_at("end", masked, "large print") == """
    Edda Voss wakes Edda Voss.

    ## Characters

    - **Edda Voss** (earlier: the bell ringer): The harbor pilot. Heard on p. 21. She rang it as a warning.
    - **Tom**

    """
}

test "a character who hasn't been met isn't named or listed" {
  expect handout_at("5", masked)
    == "Someone wakes Edda Voss.\n\n## Characters\n\n- **Edda Voss**: The harbor pilot.\n"
}

test "spoiler marks hide characters, and order their names" {
  source = """
    ## Cast
    [[spoiler ch 2]][[character a: Late]][[/spoiler]] Guilty.
    [[character a from ch 1: Early]] Kind. [[spoiler ch 3]]Dead.
    [[character b: Hidden by the unclosed mark]]
    """
  expect handout_at("ch 1", source) == ""
  expect handout_at("ch 2", source) == "## Characters\n\n- **Early**: Kind.\n"
  expect handout_at("ch 3", source)
    == "## Characters\n\n- **Late** (earlier: Early): Kind. Guilty.\n"
}

test "two strangers aren't taken for one person" {
  expect handout_at("1", "[[character a: a stranger]] Tall.\n[[character b: a stranger]] Short.")
    == "## Characters\n\n- **a stranger**: Tall.\n- **a stranger**: Short.\n"
}

const convict = """
  [[character convict: the convict]] Met on the marshes.
  [[character patron from ch 1: the benefactor]] Pays for Pip.
  [[character patron from ch 2: the convict]] Back from the sea.
  [[character convict from ch 3: Abel Magwitch]] Tells his story.

  What does [[name patron]] want?
  """

test "an unmasked character stays one person under a later name" {
  expect handout_at("ch 2", convict) == """
    What does the benefactor want?

    ## Characters

    - **the convict**: Met on the marshes.
    - **the benefactor**: Pays for Pip.

    """
  expect handout_at("ch Epilogue", convict) == """
    What does Abel Magwitch want?

    ## Characters

    - **Abel Magwitch** (earlier: the convict; the benefactor): Met on the marshes. Pays for Pip. Back from the sea. Tells his story.

    """
}

test "two who swap names within a chapter stay two people" {
  source = """
    [[character a: Laura]] The heiress.
    [[character b: Anne]] The patient.
    [[character a from ch 2: Anne]]
    [[character b from ch 2: Laura]]
    [[character a from ch 3: Mrs. Hartright]]

    Compare [[name a]] with [[name b]].
    """
  expect handout_at("end", source, "audio") == """
    Compare Mrs. Hartright with Laura.

    ## Characters

    - **Mrs. Hartright** (earlier: Laura; Anne): The heiress.
    - **Laura** (earlier: Anne): The patient.

    """
}

test "two who were only introduced alike are renamed apart" {
  source =
    "[[character a: a stranger]]\n[[character b: a stranger]]\n[[character a from ch 1: Tom]]"
  expect handout_at("end", source)
    == "## Characters\n\n- **Tom** (earlier: a stranger)\n- **a stranger**\n"
}

test "a new name in the chapter of an unmasking has to be given to both" {
  source = """
    [[character a: Ann]]
    [[character b: the ghost]]
    [[character b from paperback 12: Ann]]
    [[character a from paperback 15: Lady Ann]]
    """
  expect handout_at("13", source) == "## Characters\n\n- **Ann** (earlier: the ghost)\n"
  expect handout_at("16", source)
    == "## Characters\n\n- **Lady Ann** (earlier: Ann)\n- **Ann** (earlier: the ghost)\n"
  expect handout_at("16", source + "\n[[character b from paperback 15: Lady Ann]]")
    == "## Characters\n\n- **Lady Ann** (earlier: Ann; the ghost)\n"
}

test "a passage that looks like a label is printed, even with only characters beside it" {
  source =
    "## Cast\n[[spoiler ch 1]]1984.[[/spoiler]]\n{each("", "### Crew")}\n[[character a: A]] B"
  expect handout_at("1", source) == "## Characters\n\n- **A**: B\n"
  expect handout_at("end", source).ends_with("## Cast\n\n1984.\n")
  expect handout_at("end", source.replace("1984.", "---")) == "## Characters\n\n- **A**: B\n"
}

test "a label among characters doesn't bring out the heading above a hidden question" {
  source = "## A\n[[character a: A]]\n\n[[spoiler ch 1]]1.[[/spoiler]]\n### Why? [[spoiler ch 3]]"
  expect handout_at("ch 2", source) == "## Characters\n\n- **A**\n"
}

test "a name is the same however its accents were typed" {
  source = "[[character a: Zoë]]\n[[character b: the ghost]]\n[[character b from ch 1: Zoe\u{308}]]"
  expect handout_at("end", source) == "## Characters\n\n- **Zoë** (earlier: the ghost)\n"
}

test "everyone who shares a new name is one person" {
  source = """
    [[character a: a stranger]]
    [[character b: a stranger]]
    [[character c: Tom]]
    [[character c from ch 1: a stranger]]
    """
  expect handout_at("end", source) == "## Characters\n\n- **a stranger** (earlier: Tom)\n"
}

test "a character isn't met on the page of their `from`, and strangers are named alike" {
  source = """
    [[character r from paperback 5: the ringer]] Heard at night.
    [[character a: a stranger]] Tall.
    [[character b: a stranger]] Short.

    [[Name r]] wakes [[name a]].

    """
  expect handout_at("5", source) == """
    Someone wakes a stranger.

    ## Characters

    - **a stranger**: Tall.
    - **a stranger**: Short.

    """
}
