import server/scenarios
import ./commands { expect_shown }
import ./helpers { handout_at }

const closed_headings = """
  # Guide

  [[character r from ch 4: Father Reed]]
  [[character r from paperback 12: the ringer]]
  [[character r from paperback 20: Tomas Reed]]

  ## The town ##

  Who is [[name r]]?

  ---

  - #1 on the list

  ## The bell in C#

  Listen.

  """

test "the contents leave out a heading's closing #" with scenarios {
  expect_shown(
    closed_headings,
    "--edition paperback --at 21",
    """
      # Guide

      ## Contents

      - The town
      - The bell in C#

      ## Characters

      - **Tomas Reed** (earlier: the ringer)

      ## The town ##

      Who is Tomas Reed?

      ---

      - #1 on the list

      ## The bell in C#

      Listen.

      """,
  )
}

table Ending | written: Str {
  word       | "town"
  note       | "C#"
  notes      | "é##"
  number     | "#1"
  escaped    | `\#`
}

type Title = List<Ending> where it.size <= 3
type Run = Int where 0 <= it <= 8

test "a heading is listed by its title and printed as written, however it's closed" (
  words: Title,
  level: Level,
  run: Run,
) {
  title = words.map(word => word.written).join(" # ")
  for gap in [" ", "  ", "\t"] {
    heading = "#".repeat(level) + " " + (title + gap + "#".repeat(run)).trim()
    for after in ["", " ", " [[spoiler ch 1]]"] {
      expect handout_at("end", "a\n{heading}{after}\nb")
        == "a\n\n{"#".repeat(level)} Contents\n\n- {title}\n\n{heading}\n\nb\n"
    }
  }
}

test "the contents have neither the title nor a dropped heading" with scenarios {
  source = """
    [[spoiler end]]Thanks for finishing.[[/spoiler]]

    # Guide

    ## The town

    Would you live there?

    ### The fire

    [[spoiler ch 3]]Who set it?[[/spoiler]]

    """
  expect_shown(
    source,
    "--edition paperback --at 5",
    "# Guide\n\n## Contents\n\n- The town\n\n## The town\n\nWould you live there?\n",
  )
}
