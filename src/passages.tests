// Checks which mark a closing mark belongs to.
import server/scenarios
import ./commands { expect_mistake_on }
import ./helpers { indexes, refused_line, word }
import ./journey { Secret, handout_at_stop, stops }
import ./pieces { deepest_level }

test "a passage can't run past its section, even inside a marked one" with scenarios {
  source = """
    ## Part two{each("", " [[spoiler ch 1]]")}
    ### The letter
    [[spoiler ch 4]]Who wrote it?
    ### The grave
    Why did Tomas fake his death?[[/spoiler]]

    """
  expect_mistake_on(5, source)
}

test "a closing mark doesn't pass over a heading's mark to close an earlier one" with scenarios {
  source = """
    ## Part two
    [[spoiler ch 1]]Read on.
    ### The letter [[spoiler ch 4]]
    Who wrote it?
    ### The grave
    Why did Tomas fake his death?[[/spoiler]]
    ### The wreck
    Who sank it?

    """
  expect_mistake_on(6, source)
}

type Rank = Int where 2 <= it <= 4

// Each row is a line with a word of its own, which is inside any mark that the line has.
type Row = heading(Rank, Secret?) | open(Secret) | close
type Rows = List<Row> where it.size <= 8

fn Row.written(self, text: Str) -> Text {
  match self {
    :heading(rank, secret) =>
      "{"#".repeat(rank)} {text} {secret.map(it => "[[spoiler {it.point}]]") else ""}"
    :open(secret) => "[[spoiler {secret.point}]]{text}"
    :close => "{text}[[/spoiler]]"
  }
}

fn Row.secret(self) -> Secret? {
  match self {
    :heading(_, secret) => secret
    :open(secret) => secret
    :close => none
  }
}

fn is_in_section(rows: [Row], at: Int, later: Int) -> Bool {
  ranks = rows.map(row => if row is :heading(rank, _) { rank } else { none })
  own = ranks[..at + 1].filter_map(rank => rank).last() else deepest_level
  ranks[at + 1..later + 1].filter_map(rank => rank).all(other => other > own)
}

fn source_of(rows: [Row]) -> Text {
  indexes(0, rows.size).map(at => rows[at].written(word(at))).join("\n")
}

// A closing mark that has to be refused is left out, and the guide goes on without it.
fn expect_refused_or_hidden(drawn: [Row]) {
  var rows = List<Row>(), open = List<Int>(), passages = List<(Int, Int)>()
  for row in drawn {
    if row is :close {
      if open.last() is some(latest) and is_in_section(rows + [row], latest, rows.size) {
        passages.push((latest, rows.size))
        _ = open.pop()
      } else {
        expect refused_line(source_of(rows + [row])) == rows.size + 1
        continue
      }
    }

    if row.secret() is not none { open.push(rows.size) }
    rows.push(row)
  }

  for stop in 0..stops.size {
    printed = handout_at_stop(stop, source_of(rows))
    for (first, last) in passages {
      if rows[first].secret() is some(secret) and stop < secret.first_stop {
        expect indexes(first, last + 1).all(at => not printed.contains(word(at)))
      }
    }
  }
}

test "a closing mark is refused, or ends a passage that's hidden throughout" (drawn: Rows) {
  marks: List<List<Row>> = [
    [],
    [:heading(2, :first_chapter)],
    [:heading(2, none), :open(:first_chapter)],
  ]
  for around in marks {
    for end in 0..=drawn.size {
      expect_refused_or_hidden(around + drawn[..end] + [Row.close])
    }
  }
}
