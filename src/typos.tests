// Checks that a slip which a librarian could make, and might not see, never prints a secret.
import ./markup { Mistake }
import ./traces { handout_at }

test "a `from` after the colon isn't taken for part of the name" {
  expect handout_at("1", "[[character a: Edda from ch 3]] The thief.") fails Mistake { line: 1, .. }
}

test "a name or a reference in single brackets is refused" {
  line = each("Who is [name edda]?", "See [ref paperback 5].", "[character a from ch 33: Edda]")
  expect handout_at("1", "{line}\n[[character edda: the ringer]]") fails Mistake { line: 1, .. }
}
