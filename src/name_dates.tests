// Checks that a character ends with their latest name, or else that the line at fault is refused.
import server/scenarios
import ./commands { expect_mistake_on, expect_shown }
import ./helpers { refused_line }
import ./journey { handout_at_stop, stops }

type Name = ann | bob | cy

test "a name can't be written below one from a later page of its chapter" with scenarios {
  source = """
    [[character r from paperback 20: Tomas Reed]]
    [[character r from paperback 12: the ringer]]

    Who is [[name r]]?

    """
  expect_mistake_on(2, source)
}

test "one of a character's names can't be inside a mark from a later chapter" with scenarios {
  source = """
    ## Who was who [[spoiler ch 4]]
    [[character ringer from ch 4: Tomas Reed]] The keeper.
    [[character ringer from ch 1: the bell ringer]] Never seen.

    Do you forgive [[name ringer]]?

    """
  expect_mistake_on(3, source)
}

test "a name can be inside a mark from its own chapter, and an only name inside any"
    with scenarios {
  expect_shown(
    """
      # Guide

      [[character ringer from ch 1: the bell ringer]] Never seen.

      ## Part two [[spoiler ch 2]]

      [[character ringer from paperback 15: Tomas Reed]] The keeper.
      [[character mayor from ch 1: the mayor]] Owns the boats.

      ### The letter

      [[spoiler ch 4]]Who wrote it?

      ### The grave

      [[spoiler ch 2]]Why did [[name ringer]] hide?[[/spoiler]]

      """,
    "--edition paperback --at 31",
    """
      # Guide

      ## Contents

      - Part two
        - The grave

      ## Characters

      - **Tomas Reed** (earlier: the bell ringer): Never seen. The keeper.
      - **the mayor**: Owns the boats.

      ## Part two

      ### The grave

      Why did Tomas Reed hide?

      """,
  )
}

// `rank` orders the points of one edition within a chapter. A whole chapter has no edition.
table When    | point: Str       | chapter: Int | edition: Str | rank: Int {
  first       | "ch 1"           | 1            | ""           | 3
  early_page  | "paperback 12"   | 2            | "paperback"  | 1
  late_page   | "paperback 30"   | 2            | "paperback"  | 2
  large_page  | "large print 49" | 2            | "large"      | 1
  early_time  | "audio 0:20:00"  | 2            | "audio"      | 1
  late_time   | "audio 0:20:01"  | 2            | "audio"      | 2
  second      | "ch 2"           | 2            | ""           | 3
  shared_page | "large print 50" | 3            | "large"      | 1
  last_page   | "paperback 70"   | 4            | "paperback"  | 1
  epilogue    | "ch Epilogue"    | 4            | ""           | 3
  end         | "end"            | 4            | ""           | 3
}

data Naming { is_first_id: Bool, name: Name, when: When }
type Namings = List<Naming> where it.size <= 5

fn Naming.id(self) -> Str {
  if @is_first_id { "a" } else { "b" }
}

// Whether the book is sure to give the same character this name after the other.
fn Naming.replaces(self, other: Naming) -> Bool {
  (one, two) = (@when, other.when)
  is_later = one.chapter > two.chapter
    or (one.chapter == two.chapter
      and one.rank > two.rank
      and (one.edition == "" or one.edition == two.edition))
  is_later and @id() == other.id() and @name != other.name
}

fn Naming.written(self) -> Text { "[[character {@id()} from {@when.point}: {@name} {@id()}]]" }

fn expect_refused_or_latest(namings: [Naming]) {
  source = namings.map(naming => "{naming.written()}\n").join("")
  for at, naming in namings {
    if namings[..at].any(
      above => above.replaces(naming) and above.when.chapter == naming.when.chapter
    ) {
      expect refused_line(source) == at + 1
      return
    }
  }

  expect_latest_names(source, namings)
}

fn expect_latest_names(source: Str, namings: [Naming]) {
  last = handout_at_stop(stops.size - 1, source)
  latest = namings.filter(naming => not namings.any(other => other.replaces(naming)))
  for id in namings.map(naming => naming.id()) {
    expect latest.any(naming => naming.id() == id and last.contains("**{naming.name} {id}**"))
  }
}

test "a character ends with a name that no other replaces, or the line at fault is refused" (
  namings: Namings,
) {
  expect_refused_or_latest(namings)
}

test "two names are put in order from any two points, whatever is written between them" {
  (one, two) = (each(When.all), each(When.all))
  for between in When.all {
    expect_refused_or_latest(
      [(Name.ann, one), (Name.ann, between), (Name.bob, two)].map(((name, when)) => Naming {
        is_first_id: true,
        name,
        when,
      })
    )
  }
}

type Placing = around | unclosed | on_heading | on_outer_heading | in_description

// A name in a section of its own, which has a spoiler mark.
data Marked { naming: Naming, mark: When, placing: Placing }
type MarkedNamings = List<Marked> where it.size <= 4

// The character is on the last of three lines.
fn Marked.written(self) -> Text {
  (mark, character) = ("[[spoiler {@mark.point}]]", @naming.written())
  match @placing {
    :around => "# A\n## B\n{mark}{character}[[/spoiler]]\n"
    :unclosed => "# A\n{mark}a\n{character}\n"
    :on_heading => "# A\n## B {mark}\n{character}\n"
    :on_outer_heading => "# A {mark}\n## B [[spoiler ch 1]]\n{character}\n"
    :in_description => "# A\n## B\n{character} {mark}a[[/spoiler]]\n"
  }
}

fn expect_refused_or_latest_among_marks(lines: [Marked]) {
  namings = lines.map(line => line.naming)
  source = lines.map(line => line.written()).join("")
  if refused_line(namings.map(naming => naming.written()).join("\n")) is not none {
    expect refused_line(source) is not none
    return
  }

  for at, Marked { naming, mark, placing } in lines {
    is_renamed = namings.any(other => other.id() == naming.id() and other.name != naming.name)
    if is_renamed and placing is not :in_description and mark.chapter > naming.when.chapter {
      expect refused_line(source) == 3 * (at + 1)
      return
    }
  }

  expect_latest_names(source, namings)
}

test "among spoiler marks too, a character ends with their latest name, or a line is refused" (
  lines: MarkedNamings,
) {
  expect_refused_or_latest_among_marks(lines)
}

test "a name's two dates are compared by chapter, whether the other name is above or below" {
  (when, mark) = (each(When.all), each(When.all))
  for placing in Placing.all {
    marked = Marked { naming: Naming { is_first_id: true, name: :ann, when }, mark, placing }
    other = Marked {
      naming: Naming { ..marked.naming, name: :bob, when: :first },
      mark: :first,
      placing,
    }

    expect_refused_or_latest_among_marks([marked, other])
    expect_refused_or_latest_among_marks([other, marked])
  }
}
