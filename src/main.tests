// These tests run the real main on a simulated machine.
import server/scenarios { CommandResult, run_command, start_command, write_file }
import ./commands { refusal, show, with_files }
import ./samples { sample_table, short_table }

const sample_guide = """
  Who rang the bell?
  [[spoiler paperback 12]]Why did Edda ring it?[[/spoiler]]
  """

fn with_tool(scene: fn()) { with_files(sample_guide, sample_table, scene) }

test "prints the guide as far as it's safe" with scenarios {
  with_tool(() => {
    expect run_command("show guide.md book.csv --edition paperback --at 12")
      == CommandResult { stdout: "Who rang the bell?\n" }
    expect run_command("show guide.md book.csv -e audio -a 1:00:00")
      == CommandResult { stdout: "Who rang the bell?\nWhy did Edda ring it?\n" }
  })
}

test "a bad argument prints none of the guide" with scenarios {
  with_tool(() => {
    expect run_command("show guide.md book.csv -e hardback -a 1") == refusal(
      2,
      "--edition: the table has no such edition. It has: paperback, large print, audio",
    )
    expect run_command("show guide.md book.csv -e paperback -a 700")
      == refusal(2, "--at: that's past the end of the edition")
    expect run_command("show x book.csv -e paperback -a 1")
      == refusal(2, "x: no such file or folder")

    without_position = run_command("show guide.md book.csv -e paperback")
    expect without_position.exit_code == 2 and without_position.stdout == ""
  })
}

test "a mistake in a file is reported by its line, with none of its text" with scenarios {
  with_tool(() => {
    write_file("bad.md", "Welcome.\n[[spoiler Edda did it]]")
    expect run_command("show bad.md book.csv -e paperback -a 1")
      == refusal(1, "bad.md:2: the table has no such edition")

    write_file("bad.csv", "chapter,paperback\nEdda confesses,1")
    expect run_command("show guide.md bad.csv -e paperback -a 1")
      == refusal(1, "bad.csv:2: expected rows of chapters, and then a last row labeled end")
  })
}

test "a reader that goes away ends the tool with 141" with scenarios {
  with_tool(() => {
    process = start_command("show guide.md book.csv -e paperback -a 1")
    process.close_output()
    expect process.wait_for_exit(1m) == 141
  })
}

test "a librarian is told of unclosed marks, and a reader isn't" with scenarios {
  with_tool(() => {
    expect run_command("check guide.md book.csv")
      == CommandResult { stdout: "No mistakes found.\n" }

    write_file("open.md", "a [[spoiler ch 1]] b\n## B\nc\n[[spoiler ch 1]] d")
    expect run_command("check open.md book.csv") == CommandResult {
      stdout: """
        open.md:1: this mark isn't closed, so it reaches to the heading on line 2
        open.md:4: this mark isn't closed, so it reaches to the end
        No mistakes found.

        """,
    }

    expect run_command("show open.md book.csv -e paperback -a 1")
      == CommandResult { stdout: "a\n\n## Contents\n\n- B\n\n## B\n\nc\n" }

    write_file("bad.md", "[[name nobody]]")
    expect run_command("check bad.md book.csv") == refusal(1, "bad.md:1: no character has this ID")
  })
}

test "an unclosed mark reaches past a subheading, and a heading's own isn't listed" with scenarios {
  source = """
    # Guide

    ## The town

    Who runs it? [[spoiler ch 2]]Why?

    ### The bell

    Who rings it?

    ## The wreck [[spoiler ch 3]]

    [[spoiler ch 4]]Who lied?

    """
  with_files(source, short_table, () => {
    expect run_command("check guide.md book.csv") == CommandResult {
      stdout: """
        guide.md:5: this mark isn't closed, so it reaches to the heading on line 11
        guide.md:13: this mark isn't closed, so it reaches to the end
        No mistakes found.

        """,
    }
  })
}

const readme: [u8] = embed "../README.md"
const first_guide: [u8] = embed "../example/first.md"
const example_table: [u8] = embed "../example/chapters.csv"

fn is_in_readme(text: Str) -> Bool {
  block = text.lines().map(line => if line == "" { "\n" } else { "    {line}\n" }).join("")
  readme.contains(":\n\n{block}\n")
}

test "the README's first guide and table give the handout that it shows" with scenarios {
  (source, csv) = (first_guide.utf8_lossy(), example_table.utf8_lossy())
  options = `--edition "large print" --at 45`
  expect readme.contains("show example/first.md example/chapters.csv {options}\n")
  expect [source, csv, show(source, options, csv).stdout].all(text => is_in_readme(text))
}
