// Checks that a heading or a mark is refused if it's in a style that would hide nothing.
import server/scenarios
import ./main { expect_mistake_on }

test "an underlined heading is refused" with scenarios {
  expect_mistake_on(4, "# Guide\n\nAnn is the killer [[spoiler ch 3]]\n---\n\nWhy?\n")
}

test "a quoted heading is refused" with scenarios {
  expect_mistake_on(3, "# Guide\n\n> ## Ann is the killer [[spoiler ch 3]]\n\nWhy?\n")
}

test "a mark in curly brackets is refused" with scenarios {
  expect_mistake_on(5, "# Guide\n\n## Questions\n\n\{\{spoiler ch 3}}Ann is the killer\n")
}
