// Runs `meet` through the real main.
import server/scenarios { CommandResult, run_command }
import ./commands { refusal, run_with_roster, with_files }
import ./samples { group_table }

const group_guide = """
  # Guide

  Welcome.

  [[character r from ch 1: the ringer]] Heard at night.
  [[character r from paperback 35: Tomas Reed]] The keeper.

  ## The town

  1. Reread [[ref paperback 11-12]].
  2. [[spoiler ch 2]]What does [[name r]] want in [[ref ch 2]]?[[/spoiler]]

  ## The return

  3. [[spoiler paperback 35]]Why come back?[[/spoiler]] ([[ref paperback 31]])
  4. [[spoiler paperback 40]]Who knew?[[/spoiler]]

  ## The fire [[spoiler audio 1:05:00]]

  5. Who set it?

  """

fn meet(rows: Str, source: Str = group_guide, csv: Str = group_table) -> CommandResult {
  run_with_roster("meet guide.md", source, csv, rows)
}

test "a passage waits for everyone, and references are in each edition" with scenarios {
  rows = "name,edition,at\nAnn,audio,1:10:00\nBo,paperback,45\nCy,large-print,end\n"
  expect meet(rows) == CommandResult {
    stdout: """
      # Guide

      Welcome.

      ## This meeting

      Everyone has finished chapter 2.

      ## Contents

      - The town

      ## Characters

      - **the ringer**: Heard at night.

      ## The town

      1. Reread pp. 11–12 in paperback / about pp. 21–23 in Large Print / about 0:20:00–0:22:00 in audio.
      2. What does the ringer want in chapter 2 (p. 11 in paperback / p. 21 in Large Print / 0:20:00 in audio)?

      """,
  }
}

test "a page is passed if those who are still in its chapter have that edition" with scenarios {
  rows = "name,edition,at\nAnn,audio,ch 4\nBo,paperback,45\nBo,paperback,40\n"
  expect meet(rows) == CommandResult {
    stdout: """
      # Guide

      Welcome.

      ## This meeting

      Everyone has finished chapter 2.

      ## Contents

      - The town
      - The return

      ## Characters

      - **Tomas Reed** (earlier: the ringer): Heard at night. The keeper.

      ## The town

      1. Reread pp. 11–12 in paperback / about 0:20:00–0:22:00 in audio.
      2. What does Tomas Reed want in chapter 2 (p. 11 in paperback / 0:20:00 in audio)?

      ## The return

      3. Why come back? (p. 31 in paperback / 1:00:00 in audio)

      """,
  }
}

test "a reader who hasn't said has passed nothing, and their edition counts" with scenarios {
  rows = "Phone,AT,Name,Edition\n555-0101,end,\"Lee, Ann\",paperback\n,,,\n555-0102,, Dee , AUDIO\n"
  expect meet(rows) == CommandResult {
    stdout: """
      # Guide

      Welcome.

      ## This meeting

      Not everyone has finished the first chapter.

      ## Contents

      - The town

      ## The town

      1. Reread pp. 11–12 in paperback / about 0:20:00–0:22:00 in audio.

      """,
  }
}

test "headings, the contents and descriptions have every edition too" with scenarios {
  rows = "name,edition,at\nAnn,large print,61\nBo,paperback,31\n"
  source = """
    # Guide

    [[character e: Edda]] First seen on [[ref paperback 1]].

    ### Back to [[ref ch Prologue]]

    [[spoiler ch Prologue]]Who is speaking?[[/spoiler]]

    ### The wreck

    [[spoiler ch 1]]Who is to blame?[[/spoiler]]

    """
  csv = """
    chapter,paperback,Large Print,audio
    Prologue,1,1,0:00:00
    1,11,21,0:20:00
    2,31,61+,1:00:00
    end,50,100,1:40:00

    """
  expect meet(rows, source, csv) == CommandResult {
    stdout: """
      # Guide

      ### This meeting

      Everyone has finished Prologue.

      ### Contents

      - Back to Prologue (p. 1 in paperback / p. 1 in Large Print)

      ### Characters

      - **Edda**: First seen on p. 1 in paperback / p. 1 in Large Print.

      ### Back to Prologue (p. 1 in paperback / p. 1 in Large Print)

      Who is speaking?

      """,
  }
}

test "with one edition, references are as show prints them" with scenarios {
  rows = "name,edition,at\nAnn,audio,end\nBo,audio,end\n"
  source = "[[spoiler end]]Was [[ref paperback 40]] fair? See [[ref ch 4]].[[/spoiler]]\n"
  expect meet(rows, source) == CommandResult {
    stdout: """
      Was about 1:18:00 fair? See chapter 4 (1:40:00).

      ## This meeting

      Everyone has finished the book.

      """,
  }
}

const two_editions = "name,edition,at\nAnn,paperback,ch 2\nBo,audio,end\n"

test "the meeting's section is there even if all else is hidden" with scenarios {
  notice = "## This meeting\n\nEveryone has finished chapter 1.\n"
  expect meet(two_editions, each("", "### Twist [[spoiler ch 2]]\nWhy?")).stdout == notice
  expect meet(two_editions, "# Title\n[[spoiler ch 2]]Why?").stdout == "# Title\n\n{notice}"
  expect meet(two_editions, "~~~\na [[spoiler ch 2]]b\n~~~").stdout == "~~~\na\n~~~\n\n{notice}"
}

test "a guide's own heading of that name is listed like any other" with scenarios {
  expect meet(two_editions, "# Title\n## This meeting\nBring tea.").stdout
    .ends_with("chapter 1.\n\n## Contents\n\n- This meeting\n\n## This meeting\n\nBring tea.\n")
}

test "two characters are only joined by a point that everyone has passed" with scenarios {
  source = """
    [[character a: Ann]]
    [[character b: the ghost]]
    [[character b from paperback 12: Ann]]
    [[character b from audio 0:21:00: Ann]]
    """
  expect meet("name,edition,at\nAnn,paperback,30\nBo,audio,0:59:00", source).stdout
    .ends_with("## Characters\n\n- **Ann**\n- **the ghost**\n")
  expect meet("name,edition,at\nAnn,paperback,30\nBo,audio,1:00:00", source).stdout
    .ends_with("## Characters\n\n- **Ann** (earlier: the ghost)\n")
}

test "a mistake in any of the files prints none of the handout" with scenarios {
  expect meet("name,edition,at\nAnn,paperback,45\n,,\nBo,paperback,71\n")
    == refusal(1, "roster.csv:4: that's past the end of the edition")
  expect meet("name,edition,at\n,,\n")
    == refusal(1, "roster.csv:1: expected a row for each reader below the header")
  expect meet(two_editions, "Welcome.\n[[name killer]]")
    == refusal(1, "guide.md:2: no character has this ID")
  expect meet(two_editions, csv: "chapter,audio\n1,0:00:00")
    == refusal(1, "book.csv:2: expected rows of chapters, and then a last row labeled end")
}

test "a roster that can't be read is a bad argument" with scenarios {
  with_files(group_guide, group_table, () => {
    expect run_command("{each("meet guide.md", "progress")} book.csv x")
      == refusal(2, "x: no such file or folder")
  })
}
