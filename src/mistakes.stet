// The mistakes for which a guide is refused, and their messages.
import ./lookup

// A reader sees these messages, so they never quote the guide.
pub table Problem       | message: Str {
  broken_brackets       | "a mark needs [[ before it and ]] after it, on one line"
  curly_brackets        | "a spoiler mark needs [[ and ]] in place of curly brackets (for a plain \{, write \\\{)"
  escaped_brackets      | "a mark hides and converts nothing if its brackets are escaped (remove the \\ before each [ and ])"
  unknown_mark          | "this isn't one of the marks that a guide can have"
  nothing_to_close      | "no spoiler mark is open in this section (to hide several sections, mark each one)"
  closed_too_late       | "this closes the latest open mark, whose section is over (close that mark in its own section, even if it's on a heading, and to hide several sections, mark each one)"
  closed_in_block       | "a passage that has the start of a ``` or ~~~ block has to have its end too"
  marked_non_heading    | "a marked heading needs one to six # and a space, outside any ``` or ~~~ block (for a plain #, write \\#)"
  name_after_hashes     | "a heading needs a space between its # and a name or a reference (for a plain #, write \\#)"
  underlined_heading    | "a heading needs # before it in place of an underline (for a rule, put a blank line above this one)"
  nested_heading        | "a heading has to begin its line, with no >, bullet or number before it (for a plain #, write \\#)"
  heading_made_by_marks | "only the marks make this line a heading (put a space after its #, or for a plain # write \\#, and in a ``` or ~~~ block keep marks out of the fences and indents)"
  invisible_character   | "an invisible character or an odd space changes what this line means (retype it, and save as UTF-8)"
  bad_character         | "expected [[character ID: NAME]] or [[character ID from POINT: NAME]]"
  character_shares_line | "a character's mark has to begin its line"
  description_runs_on   | "a character's description has to fit on one line, with a blank line before other text"
  names_out_of_order    | "this character has a name from later in the same chapter on a line above (move this line above that one)"
  two_dates             | "a spoiler mark around this character is in a later chapter than their `from` (move this line outside the mark, or make its `from` as late)"
  unknown_character     | "no character has this ID"
}

pub type Cause = markup(Problem) | point(lookup.Problem)
pub data Mistake { line: Int, cause: Cause }

pub fn Mistake.message(self) -> Str {
  match @cause {
    :markup(problem) => problem.message
    :point(problem) => problem.message
  }
}
