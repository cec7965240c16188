// Checks that the mistakes in characters' lines and names are refused.
import ./helpers { mistake_in }

test "a character has to be written in full, on a line of their own" {
  expect mistake_in(
    each("[[character a]]", "[[character a:]]", "[[character : A]]", "[[character a ch 3: A]]")
  ) == Mistake { line: 1, cause: :markup(:bad_character) }
  expect mistake_in(each("See ", "# ", "[[character b: B]]") + "[[character a: A]]")
    == Mistake { line: 1, cause: :markup(:character_shares_line) }
  expect mistake_in("[[character a from ch 3: A]] He is\nthe thief.")
    == Mistake { line: 2, cause: :markup(:description_runs_on) }
  expect mistake_in("[[character a: [[spoiler ch 3]]A]]")
    == Mistake { line: 1, cause: :markup(:broken_brackets) }
}

test "a secret description can't run on into letters that look like a label" {
  rest = each("K.", "U.S.")
  expect mistake_in("[[character a from ch 3: A]] A spy for the\n{rest}")
    == Mistake { line: 2, cause: :markup(:description_runs_on) }
  expect mistake_in("[[character a from ch 3: A]] A spy.\n{rest} [[character b: B]]") is none
  expect mistake_in("[[character a: A]] A spy.\n{rest}") is none
}

test "a name has to be some character's" {
  expect mistake_in("[[name A]]\n[[character a: Ann]]") is none
  expect mistake_in("[[name b]]\n[[character a: Ann]]")
    == Mistake { line: 1, cause: :markup(:unknown_character) }
}
