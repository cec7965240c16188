// Checks what becomes of the references, labels and punctuation beside a hidden passage.
import server/scenarios
import ./commands { expect_shown }
import ./journey { Secret, handout_at_stop, stops }

const cited = """
  # Guide

  ## The death of Ann

  1. [[spoiler ch 3]]Why?[[/spoiler]] ([[ref paperback 40]])
  2. [[ref ch 4]]: [[spoiler ch 4]]Who lied?[[/spoiler]]
  3. [[spoiler ch 3]]Who could have
     saved her?[[/spoiler]] ([[ref paperback 31]])

  ## The town

  4. Reread [[ref paperback 11]]. [[spoiler ch 4]]Was it a warning?[[/spoiler]]

  ## The map

  [[ref paperback 1]]

  """

test "a reference beside a hidden question doesn't bring out its heading" with scenarios {
  expect_shown(
    cited,
    "--edition paperback --at 31",
    """
      # Guide

      ## Contents

      - The town
      - The map

      ## The town

      4. Reread p. 11.

      ## The map

      p. 1

      """,
  )
}

test "a reference comes out with its question" with scenarios {
  expect_shown(
    cited,
    "--edition audio --at 1:40:00",
    """
      # Guide

      ## Contents

      - The death of Ann
      - The town
      - The map

      ## The death of Ann

      1. Why? (about 1:18:00)
      3. Who could have
         saved her? (1:00:00)

      ## The town

      4. Reread 0:20:00.

      ## The map

      0:00:00

      """,
  )
}

const described = """
  # Guide

  [[character pilot: Edda Voss]] [[spoiler ch 3]]Drowns[[/spoiler]] ([[ref paperback 40]])
  [[character mayor: the mayor]] 1. [[spoiler ch 4]]Flees.[[/spoiler]]
  [[character cook: Bo]] [[ref paperback 3]]
  [[character boy: Cy]] Met on [[ref paperback 2]]. [[spoiler ch 4]]Lies.[[/spoiler]]

  ## [[name pilot]] at sea

  \\[spoiler alert\\] Post with the tag
  \\#[[name cook]]DidIt

  """

test "a description's references and labels wait for one of its passages" with scenarios {
  (page, description) = each((1, ""), (51, ": Drowns (p. 40)"))
  expect_shown(
    described,
    "--edition paperback --at {page}",
    """
      # Guide

      ## Contents

      - Edda Voss at sea

      ## Characters

      - **Edda Voss**{description}
      - **the mayor**
      - **Bo**: p. 3
      - **Cy**: Met on p. 2.

      ## Edda Voss at sea

      \\[spoiler alert\\] Post with the tag
      \\#BoDidIt

      """,
  )
}

table Bit   | written: Str           | printed: Str {
  word      | "see"                  | "see"
  reference | "[[ref paperback 21]]" | "about p. 36"
  number    | "**1.**"               | "**1.**"
  letter    | "(b)"                  | "(b)"
  bullet    | "-"                    | "-"
  left      | "("                    | "("
  right     | ")"                    | ")"
  colon     | ":"                    | ":"
  quote     | "“"                    | "“"
}

type Span = bit(Bit) | passage(Secret, Bit) | nested(outer: Secret, inner: Secret, Bit)
type Spans = List<Span> where it.size <= 3

// A passage that has words on the line above or below, and perhaps nothing on this one.
data Wrapped { secret: Secret, here: Bit? }

// A line with a reference outside its passages.
data Question { above: Wrapped?, before: Spans, after: Spans, below: Wrapped?, is_closed: Bool }

// Some of a guide, and what it comes to for a reader who has passed all of these secrets.
data Stretch { secrets: List<Secret>, written: Text, printed: Text }

fn marked(secrets: [Secret], written: Str, printed: Str) -> Stretch {
  opening = secrets.map(secret => "[[spoiler {secret.point}]]").join("")
  Stretch { secrets, written: opening + written + "[[/spoiler]]".repeat(secrets.size), printed }
}

fn Question.stretches(self) -> List<Stretch> {
  var stretches = (@before + [Span.bit(:reference)] + @after).map(span => match span {
    :bit(bit) => marked([], bit.written, bit.printed)
    :passage(secret, bit) => marked([secret], bit.written, bit.printed)
    :nested(outer, inner, bit) => marked([outer, inner], bit.written, bit.printed)
  })

  if @above is some(Wrapped { secret, here }) {
    stretches.insert(
      0,
      marked([secret], "Who\n{here?.written else ""}", "Who{here?.printed else ""}"),
    )
  }

  if @below is some(Wrapped { secret, here }) {
    var last = marked([secret], "{here?.written else ""}\nwhy", "{here?.printed else ""}why")
    if not @is_closed { last.written = last.written.replace("[[/spoiler]]", "") }
    stretches.push(last)
  }

  stretches
}

fn without_spacing(text: Str) -> Text { text.replace(" ", "").replace("\n", "") }

fn given_at(stretches: [Stretch], stop: Int) -> List<Stretch> {
  stretches.filter(stretch => stretch.secrets.all(secret => secret.first_stop <= stop))
}

fn is_out(stretches: [Stretch], stop: Int) -> Bool {
  stretches.all(stretch => stretch.secrets.is_empty())
    or given_at(stretches, stop)
      .any(stretch => not stretch.secrets.is_empty() or stretch.printed == Bit.word.printed)
}

fn printed_at(stretches: [Stretch], stop: Int) -> Text {
  given_at(stretches, stop).map(stretch => stretch.printed).join(" ")
}

test "a line and its heading come out with the first of its passages, unless it has other words" (
  question: Question,
) {
  stretches = question.stretches()
  source = "## Twist\n" + stretches.map(stretch => stretch.written).join(" ")
  for stop in 0..stops.size {
    whole = "## Contents - Twist ## Twist {printed_at(stretches, stop)}"
    expect without_spacing(handout_at_stop(stop, source))
      == if is_out(stretches, stop) { without_spacing(whole) } else { "" }
  }
}

test "a description comes out just as a line does, and its character is listed all along" (
  before: Spans,
  after: Spans,
) {
  stretches = Question { above: none, before, after, below: none, is_closed: true }.stretches()
  description = stretches.map(stretch => stretch.written).join(" ")
  for character in ["[[character a: A]]", "  1. [[character a from ch 1: A]]"] {
    for stop in Secret.first_chapter.first_stop..stops.size {
      rest = if is_out(stretches, stop) { ": {printed_at(stretches, stop)}" } else { "" }
      expect without_spacing(handout_at_stop(stop, "{character} {description}"))
        == without_spacing("## Characters - **A**{rest}")
    }
  }
}
