// Checks that a line which isn't a heading never ends an unclosed mark.
import server/scenarios
import ./main { expect_mistake_on }

test "a hashtag that begins with a name is refused" with scenarios {
  source = """
    [[character p: Edda]]

    ## Share it
    [[spoiler ch 4]]Post your verdict with the tag
    #[[name p]]DidIt
    Why did she sink the ship?

    """
  expect_mistake_on(5, source)
}
