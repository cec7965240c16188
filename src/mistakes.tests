// Puts one mistake in a generated guide or table, and runs the real main on it. The whole result is
// compared, so nothing from either file can be in the message.
import server/scenarios { run_command }
import ./chapter_table
import ./commands { refusal, run_on_guide, with_files }
import ./drafts { Draft }
import ./helpers { mistake_in }
import ./samples { sample_table }
import ./tables { Table, to_csv }

// The mistake is on the last line of `text`.
table Slip        | text: Str                                     | cause: Cause {
  lost_opener     | "[spoiler ch 3]]Edda did it"                  | :markup(:broken_brackets)
  lost_closer     | "[[spoiler ch 3] Edda did it"                 | :markup(:broken_brackets)
  lost_both       | "[character a from ch 3: Edda]"               | :markup(:broken_brackets)
  curly           | "\{\{spoiler ch 3}}Edda did it"               | :markup(:curly_brackets)
  escaped         | `\[\[spoiler ch 3\]\]Edda did it`             | :markup(:escaped_brackets)
  misspelled      | "[[spoler ch 3]]Edda did it"                  | :markup(:unknown_mark)
  cramped_heading | "##Edda did it [[spoiler ch 3]]"              | :markup(:marked_non_heading)
  hashtag         | "#[[name a]]DidIt"                            | :markup(:name_after_hashes)
  false_heading   | "[[spoiler end]]Edda\n#[[spoiler end]]DidIt"  | :markup(:heading_made_by_marks)
  underlined      | "Edda did it\n==="                            | :markup(:underlined_heading)
  quoted_heading  | "> ## Edda did it"                            | :markup(:nested_heading)
  split_brackets  | "[\u{200b}[name a]\u{200b}]"                  | :markup(:invisible_character)
  lost_from       | "[[character a ch 3: Edda]]"                  | :markup(:bad_character)
  late_character  | "Meet [[character a from ch 3: Edda]]"        | :markup(:character_shares_line)
  wrapped         | "[[character a from ch 3: Edda]] She\ndid it" | :markup(:description_runs_on)
  misordered      | "[[character e from end: Edda]]\n[[character e from audio 2:00:00: E]]" | :markup(:names_out_of_order)
  two_dates       | "[[character e: E]]\n[[spoiler end]][[character e from ch 1: Edda]][[/spoiler]]" | :markup(:two_dates)
  unknown_id      | "[[name killer]]"                             | :markup(:unknown_character)
  stray_close     | "Edda did it[[/spoiler]]"                     | :markup(:nothing_to_close)
  late_close      | "# A [[spoiler ch 3]]\n# Edda[[/spoiler]]"    | :markup(:closed_too_late)
  half_a_block    | "[[spoiler ch 3]]~~~\nEdda[[/spoiler]]"       | :markup(:closed_in_block)
  no_edition      | "[[spoiler 57]]"                              | :point(:not_a_point)
  unknown_edition | "[[spoiler Edda did it]]"                     | :point(:unknown_edition)
  unknown_chapter | "[[spoiler ch Edda confesses]]"               | :point(:unknown_chapter)
  time_for_page   | "[[spoiler paperback 0:00:05]]"               | :point(:not_a_page)
  short_time      | "[[character a from audio 1:15: Edda]]"       | :point(:not_a_time)
  front_matter    | "[[spoiler large print 4]]"                   | :point(:before_start)
  past_end        | "[[ref paperback 71]]"                        | :point(:after_end)
  backward        | "[[ref paperback 9-8]]"                       | :point(:backward_range)
}

fn expect_refusal(source: Str, csv: Str, message: Str) {
  with_files(source, csv, () => {
    for outcome in run_on_guide(["0", "end"]) { expect outcome == refusal(1, "{message}") }
  })
}

test "a mistake anywhere in a guide stops the command, and gives only its line and its kind" (
  draft: Draft,
  slip: Slip,
  choice: u8,
) with scenarios {
  source = draft.source()
  lines = source.lines()

  // These would be no mistake inside a passage or a block, so they go at the top.
  needs_top = slip is :stray_close | :late_close | :half_a_block | :hashtag | :false_heading
    | :underlined | :quoted_heading
  at = if needs_top { 0 } else { Int(choice) % (lines.size + 1) }
  above = lines[..at].join("\n") + "\n\n" + slip.text
  below = (if slip is :half_a_block { "\n~~~\n" } else { "\n\n" }) + lines[at..].join("\n")
  mistake = Mistake { line: above.lines().size, cause: slip.cause }
  expect_refusal(above + below, sample_table, "guide.md:{mistake.line}: {mistake.message()}")
}

type Damage =
  | open_quote
  | no_header
  | repeated_edition
  | lost_cell
  | extra_cell
  | no_label
  | no_end
  | empty_cell
  | words_in_cell
  | repeated_start
  | starts_after_end

// Damages a table at or near this cell. Returns the row that's at fault, and what's wrong with it.
fn spoil(
  edit rows: List<List<Text>>,
  damage: Damage,
  row: Int,
  column: Int,
) -> (Int, chapter_table.Problem) {
  last = rows.size - 1
  chapter = min(row, last - 1)
  match damage {
    :open_quote => {
      rows[row][column] = "\"Edda"
      (row, :not_csv)
    }
    :no_header => {
      _ = rows.remove(0)
      (0, :no_editions)
    }
    :repeated_edition => {
      rows[0][column] = rows[0][column % 3 + 1].upper_ascii()
      (0, :bad_edition_name)
    }
    :lost_cell => {
      _ = rows[row].remove(column)
      (row, :wrong_cell_count)
    }
    :extra_cell => {
      rows[row].insert(column, "Edda")
      (row, :wrong_cell_count)
    }
    :no_label => {
      rows[chapter][0] = ""
      (chapter, :bad_chapter_label)
    }
    :no_end => {
      _ = rows.pop()
      (last - 1, :no_end)
    }
    :empty_cell => {
      rows[row][column] = ""
      (row, :bad_place)
    }
    :words_in_cell => {
      rows[row][column] += " Edda confesses"
      (row, :bad_place)
    }
    :repeated_start => {
      starts: List<Text> = rows[chapter][1..].map(cell => "{cell.trim_suffix("+")}")
      rows.insert(chapter + 1, ["Edda confesses"] + starts)
      (chapter + 1, :out_of_order)
    }
    :starts_after_end => {
      rows[last - 1][column].insert(0, "99")
      (last, :ends_early)
    }
  }
}

test "a mistake anywhere in a table stops the command, and gives only its line and its kind" (
  chart: Table,
  damage: Damage,
  row: u8,
  column: u8,
) with scenarios {
  var rows = chart.rows()
  damaged_row = 1 + Int(row) % (rows.size - 1)
  (at, problem) = spoil(edit rows, damage, damaged_row, 1 + Int(column) % 3)
  expect_refusal("Edda did it.", to_csv(rows), "book.csv:{at + 1}: {problem.message}")
}

test "a mark that has lost any one character is refused, or still hides its secret" with scenarios {
  source = each(
    "[[spoiler ch 3]]Edda[[/spoiler]]",
    "[[spoiler audio 1:00:00]]Edda",
    "## Edda [[spoiler end]]",
    "[[character a from ch 3: Edda]] Edda",
  )
  for at in 0..source.size {
    with_files(source[..at] + source[at + 1..], sample_table, () => {
      outcome = run_command("show guide.md book.csv -e paperback -a 1")
      expect outcome.stdout == "" and not outcome.stderr.contains("Edda")
      expect outcome.exit_code == if outcome.stderr == "" { 0 } else { 1 }
    })
  }
}

// A `|` in the source is a line break.
fn reported(source: Str) -> (Int, Cause)? {
  mistake_in(source.replace("|", "\n")).map(mistake => (mistake.line, mistake.cause))
}

// Each of these is found by a later step than those above it.
const by_step: List<Slip> = [
  :misspelled,
  :unknown_id,
  :misordered,
  :late_close,
  :false_heading,
  :two_dates,
]

test "of two mistakes, the one that an earlier step finds is reported, even if it's lower down" {
  for step, first in by_step {
    for second in by_step[step + 1..] {
      source = "{second.text}||{first.text}"
      expect reported(source)?.1 == first.cause
    }
  }
}

test "of the mistakes in characters' lines and names, the first in the guide is reported" {
  spy = "[[character a from ch 3: A]] A spy|"
  slips: List<(Text, Cause)> = [
    ("{spy}U.S.", :markup(:description_runs_on)),
    ("{spy}for us", :markup(:description_runs_on)),
    ("|[[name z]]", :markup(:unknown_character)),
    ("|[name a]", :markup(:broken_brackets)),
    ("|See [[character b: B]]", :markup(:character_shares_line)),
  ]
  for (first, cause) in slips {
    for (second, _) in slips { expect reported("{first}||{second}||{spy}") == (2, cause) }
  }

  expect reported("{spy}[[name z]]") == (2, :markup(:unknown_character))
  expect reported("{spy}[name a]") == (2, :markup(:broken_brackets))
  expect reported("{spy}See [[name z]]") == (2, :markup(:description_runs_on))
  expect reported("See [[character a: A]] [[name z]]") == (1, :markup(:character_shares_line))
}

test "an unknown ID is reported before a stray closing mark or misordered names" with scenarios {
  source = """
    Tomas did it.[[/spoiler]]

    [[character r from paperback 20: Tomas Reed]]
    [[character r from paperback 12: the ringer]]

    Who is [[name killer]]?

    """
  expect_refusal(source, sample_table, "guide.md:6: no character has this ID")
}

test "two chapters can't start at the top of one page" with scenarios {
  csv = "chapter,paperback,audio\n1,1,0:00:00\n2,11,0:20:00\n3,11,1:00:00\nend,70,2:20:00\n"
  expect_refusal("Welcome.\n", csv, "book.csv:4: {chapter_table.Problem.out_of_order.message}")
}
