import server/scenarios
import ./main { expect_shown }

const closed_headings = """
  # Guide

  [[character r from ch 4: Father Reed]]
  [[character r from paperback 12: the ringer]]
  [[character r from paperback 20: Tomas Reed]]

  ## The town ##

  Who is [[name r]]?

  ---

  - #1 on the list

  ## The bell in C#

  Listen.

  """

test "the contents leave out a heading's closing #" with scenarios {
  expect_shown(
    closed_headings,
    "--edition paperback --at 21",
    """
      # Guide

      ## Contents

      - The town
      - The bell in C#

      ## Characters

      - **Tomas Reed** (earlier: the ringer)

      ## The town ##

      Who is Tomas Reed?

      ---

      - #1 on the list

      ## The bell in C#

      Listen.

      """,
  )
}
