// Checks what becomes of the references, labels and punctuation beside a hidden passage.
import server/scenarios
import ./main { expect_shown }

const cited = """
  # Guide

  ## The death of Ann

  1. [[spoiler ch 3]]Why?[[/spoiler]] ([[ref paperback 40]])
  2. [[ref ch 4]]: [[spoiler ch 4]]Who lied?[[/spoiler]]
  3. [[spoiler ch 3]]Who could have
     saved her?[[/spoiler]] ([[ref paperback 31]])

  ## The town

  4. Reread [[ref paperback 11]]. [[spoiler ch 4]]Was it a warning?[[/spoiler]]

  ## The map

  [[ref paperback 1]]

  """

test "a reference beside a hidden question doesn't bring out its heading" with scenarios {
  expect_shown(
    cited,
    "--edition paperback --at 31",
    """
      # Guide

      ## Contents

      - The town
      - The map

      ## The town

      4. Reread p. 11.

      ## The map

      p. 1

      """,
  )
}

test "a reference comes out with its question" with scenarios {
  expect_shown(
    cited,
    "--edition audio --at 1:40:00",
    """
      # Guide

      ## Contents

      - The death of Ann
      - The town
      - The map

      ## The death of Ann

      1. Why? (about 1:18:00)
      3. Who could have
         saved her? (1:00:00)

      ## The town

      4. Reread 0:20:00.

      ## The map

      0:00:00

      """,
  )
}
