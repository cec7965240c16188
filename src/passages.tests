// Checks which mark a closing mark belongs to.
import server/scenarios
import ./main { expect_mistake_on }

test "a passage can't run past its section, even inside a marked one" with scenarios {
  source = """
    ## Part two{each("", " [[spoiler ch 1]]")}
    ### The letter
    [[spoiler ch 4]]Who wrote it?
    ### The grave
    Why did Tomas fake his death?[[/spoiler]]

    """
  expect_mistake_on(5, source)
}

test "a closing mark doesn't pass over a heading's mark to close an earlier one" with scenarios {
  source = """
    ## Part two
    [[spoiler ch 1]]Read on.
    ### The letter [[spoiler ch 4]]
    Who wrote it?
    ### The grave
    Why did Tomas fake his death?[[/spoiler]]
    ### The wreck
    Who sank it?

    """
  expect_mistake_on(6, source)
}
