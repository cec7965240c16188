// Runs `show --since` through the real main.
import server/scenarios { CommandResult }
import ./commands { refusal, show }

const weekly_guide = """
  # Guide

  ## The author

  She grew up by the sea.

  ## The town

  1. Who runs it?
  2. [[spoiler paperback 15]]Why ring the bell?[[/spoiler]]

  ## The wreck [[spoiler ch 2]]

  3. Who's to blame?

  ## The fire [[spoiler ch 4]]

  4. Who set it?

  """

fn weekly_handout(town_tag: Str, wreck_tag: Str) -> CommandResult {
  CommandResult {
    stdout: """
      # Guide

      ## Contents

      - The author
      - The town{town_tag}
      - The wreck{wreck_tag}

      ## The author

      She grew up by the sea.

      ## The town

      1. Who runs it?
      2. Why ring the bell?

      ## The wreck

      3. Who's to blame?

      """,
  }
}

test "the contents say which sections are new or changed" with scenarios {
  expect show(weekly_guide, "--edition paperback --at 35 --since 15")
    == weekly_handout(" *(changed)*", " *(new)*")
  expect show(weekly_guide, "--edition paperback --at 35 --since 16")
    == weekly_handout("", " *(new)*")
  expect show(weekly_guide, "--edition audio --at 1:10:00 --since 1:10:00")
    == weekly_handout("", "")
}

test "a --since that's further on than --at is accepted, and tags nothing" with scenarios {
  expect show(weekly_guide, "-e paperback -a 15 --since 35")
    == show(weekly_guide, "-e paperback -a 15")
}

test "a new subsection tags neither its parent nor its namesake" with scenarios {
  source = """
    # Guide

    ## The wreck

    Reread [[ref ch 2]].

    ### Questions

    1. [[spoiler ch 2]]Who cut the rope?[[/spoiler]]

    ## The town

    ### Questions

    2. Who runs it?

    """
  expect show(source, "--edition 'large print' --at 62 --since 61") == CommandResult {
    stdout: """
      # Guide

      ## Contents

      - The wreck
        - Questions *(new)*
      - The town
        - Questions

      ## The wreck

      Reread chapter 2 (p. 21).

      ### Questions

      1. Who cut the rope?

      ## The town

      ### Questions

      2. Who runs it?

      """,
  }
}

test "a new name changes a heading or its text" with scenarios {
  source = """
    # Guide

    [[character r: the ringer]] Heard at night.
    [[character r from ch 3: Tomas Reed]] The keeper.

    ## About [[name r]] ##

    Who hears the bell?

    ## Motives

    What does [[name r]] want?

    ## The sea

    Is it a character?

    """
  expect show(source, "--edition audio --at end --since 'ch 3'") == CommandResult {
    stdout: """
      # Guide

      ## Contents

      - About Tomas Reed *(changed)*
      - Motives *(changed)*
      - The sea

      ## Characters

      - **Tomas Reed** (earlier: the ringer): Heard at night. The keeper.

      ## About Tomas Reed ##

      Who hears the bell?

      ## Motives

      What does Tomas Reed want?

      ## The sea

      Is it a character?

      """,
  }
}

test "the opening text and the characters get no tags" with scenarios {
  source = """
    # Guide

    Welcome. [[spoiler ch 1]]Mind the fog.[[/spoiler]]

    ## Part one

    ### The storm

    [[spoiler ch 1]]Who sails?[[/spoiler]]

    ## People

    Keep a list.

    [[character m from ch 1: the mayor]] Owns the boats.

    Who's missing?

    """
  expect show(source, "--edition paperback --at 'ch 2' --since 1") == CommandResult {
    stdout: """
      # Guide

      Welcome. Mind the fog.

      ## Contents

      - Part one *(new)*
        - The storm *(new)*
      - People

      ## Characters

      - **the mayor**: Owns the boats.

      ## Part one

      ### The storm

      Who sails?

      ## People

      Keep a list.

      Who's missing?

      """,
  }
}

test "--since is refused wherever --at is" with scenarios {
  (position, message) = each(
    ("0:20:00", "expected a page number, such as 57"),
    ("''", "expected a page number, such as 57"),
    ("71", "that's past the end of the edition"),
    ("'ch 5'", "the table has no such chapter"),
  )

  expect show(weekly_guide, "--edition paperback --at 35 --since {position}")
    == refusal(2, "--since: {message}")
  expect show(weekly_guide, "--edition paperback --at {position} --since 1")
    == refusal(2, "--at: {message}")
}

test "a later --since doesn't point at a label that's waiting for hidden words" with scenarios {
  source = """
    ## The code

    [[spoiler ch 1]]1984.[[/spoiler]]

    ## The initial

    [[spoiler ch 1]]K.[[/spoiler]]
    [[spoiler ch 3]]Who is he?[[/spoiler]]

    ## The town

    Who runs it? [[spoiler ch 3]]Not Edda.[[/spoiler]]

    """
  expect show(source, "--edition paperback --at 11 --since end") == CommandResult {
    stdout: """
      ## Contents

      - The code
      - The town

      ## The code

      1984.

      ## The town

      Who runs it?

      """,
  }
}
