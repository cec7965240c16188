// Checks who is one person with whom, on generated casts in which names are often shared.
import server/scenarios
import ./main { expect_mistake_on, expect_shown }
import ./model { Secret, handout_at, indexes, stops, word }
import ./traces { refused_line }

type Id = a | b | c
type Name = ann | bob | cy

// Each mention is described by a word of its own, which shows which entry it went into.
data Mention { id: Id, name: Name, secret: Secret? }
type Mentions = List<Mention> where it.size <= 9

fn Mention.chapter(self) -> Int { @secret?.chapter else 0 }
fn Mention.is_known(self, stop: Int) -> Bool { (@secret?.first_stop else 0) <= stop }

// Everyone is first met under some name, so that the text can always name them.
fn with_introductions(names: [Name; 3], later: [Mention]) -> List<Mention> {
  Id.all.map(id => Mention { id, name: names[Int(id)], secret: none }) + later
}

fn source_of(mentions: [Mention], written: [Int]) -> Text {
  var source = "[[name a]] [[name b]] [[name c]]\n\n"
  for at in written {
    from = mentions[at].secret.map(it => " from {it.point}") else ""
    source += "[[character {mentions[at].id}{from}: {mentions[at].name}]] {word(at)}\n"
  }

  source
}

fn whole_handout(mentions: [Mention], stop: Int) -> Text {
  handout_at(source_of(mentions, indexes(0, mentions.size)), stop)
}

fn known_at(mentions: [Mention], stop: Int) -> List<Int> {
  indexes(0, mentions.size).filter(at => mentions[at].is_known(stop))
}

// The model gives each ID a name of its own, and keeps which pairs of them are one person.
fn expected_handout(mentions: [Mention], stop: Int) -> Text {
  known = known_at(mentions, stop).sorted_by(at => mentions[at].chapter())
  var names = Map<Id, Name>(), renamed = Set<Id>(), same = Set.of(Id.all.map(id => (id, id)))
  for chapter in known.chunks_by(at => mentions[at].chapter()) {
    for at in chapter {
      for id in Id.all.filter(id => same.has((id, mentions[at].id))) {
        if names.get(id) is some(name) and name != mentions[at].name { renamed.add(id) }
        names[id] = mentions[at].name
      }
    }

    for one in Id.all {
      for other in Id.all.filter(other => names[other] == names[one]) {
        if renamed.any(id => names[id] == names[one]) { same.add((one, other)) }
      }
    }
  }

  var text = "{names[:a]} {names[:b]} {names[:c]}\n\n## Characters\n\n"
  for id in Id.all.filter(id => Id.all.first_where(first => same.has((first, id))) == id) {
    own = known.filter(at => same.has((id, mentions[at].id)))
    earlier = Set.of(own.map(at => mentions[at].name)).filter(name => name != names[id])
    text += "- **{names[id]}**"
    if not earlier.is_empty() {
      text += " (earlier: {earlier.map(name => name.name).join("; ")})"
    }

    text += ": {own.map(word).join(" ")}\n"
  }

  text
}

test "the names and the list match the model's" (names: [Name; 3], later: Mentions) {
  mentions = with_introductions(names, later)
  for stop in 0..stops.size {
    expect whole_handout(mentions, stop) == expected_handout(mentions, stop)
  }
}

fn share_entry(handout: Str, one: Int, other: Int) -> Bool {
  handout.lines().any(line => line.contains(word(one)) and line.contains(word(other)))
}

test "two who are one person when a chapter ends never come apart" (
  names: [Name; 3],
  later: Mentions,
) {
  mentions = with_introductions(names, later)
  handouts = indexes(0, stops.size).map(stop => whole_handout(mentions, stop))
  for stop in 0..stops.size {
    if stops[stop] is "26" | "50" { continue }  // Only some of chapter 2's names are in.
    for (one, other) in [(0, 1), (0, 2), (1, 2)] {
      if share_entry(handouts[stop], one, other) {
        expect handouts[stop..].all(handout => share_entry(handout, one, other))
      }
    }
  }
}

test "names that haven't been read make no difference" (names: [Name; 3], later: Mentions) {
  mentions = with_introductions(names, later)
  for stop in 0..stops.size {
    expect whole_handout(mentions, stop)
      == handout_at(source_of(mentions, known_at(mentions, stop)), stop)
  }
}

test "a name can't be written below one from a later page of its chapter" with scenarios {
  source = """
    [[character r from paperback 20: Tomas Reed]]
    [[character r from paperback 12: the ringer]]

    Who is [[name r]]?

    """
  expect_mistake_on(2, source)
}

test "one of a character's names can't be inside a mark from a later chapter" with scenarios {
  source = """
    ## Who was who [[spoiler ch 4]]
    [[character ringer from ch 4: Tomas Reed]] The keeper.
    [[character ringer from ch 1: the bell ringer]] Never seen.

    Do you forgive [[name ringer]]?

    """
  expect_mistake_on(3, source)
}

test "a name can be inside a mark from its own chapter, and an only name inside any"
    with scenarios {
  expect_shown(
    """
      # Guide

      [[character ringer from ch 1: the bell ringer]] Never seen.

      ## Part two [[spoiler ch 2]]

      [[character ringer from paperback 15: Tomas Reed]] The keeper.
      [[character mayor from ch 1: the mayor]] Owns the boats.

      ### The letter

      [[spoiler ch 4]]Who wrote it?

      ### The grave

      [[spoiler ch 2]]Why did [[name ringer]] hide?[[/spoiler]]

      """,
    "--edition paperback --at 31",
    """
      # Guide

      ## Contents

      - Part two
        - The grave

      ## Characters

      - **Tomas Reed** (earlier: the bell ringer): Never seen. The keeper.
      - **the mayor**: Owns the boats.

      ## Part two

      ### The grave

      Why did Tomas Reed hide?

      """,
  )
}

// `rank` orders the points of one edition within a chapter. A whole chapter has no edition.
table When    | point: Str       | chapter: Int | edition: Str | rank: Int {
  first       | "ch 1"           | 1            | ""           | 3
  early_page  | "paperback 12"   | 2            | "paperback"  | 1
  late_page   | "paperback 30"   | 2            | "paperback"  | 2
  large_page  | "large print 49" | 2            | "large"      | 1
  early_time  | "audio 0:20:00"  | 2            | "audio"      | 1
  late_time   | "audio 0:20:01"  | 2            | "audio"      | 2
  second      | "ch 2"           | 2            | ""           | 3
  shared_page | "large print 50" | 3            | "large"      | 1
  last_page   | "paperback 70"   | 4            | "paperback"  | 1
  epilogue    | "ch Epilogue"    | 4            | ""           | 3
  end         | "end"            | 4            | ""           | 3
}

data Naming { is_first_id: Bool, name: Name, when: When }
type Namings = List<Naming> where it.size <= 5

fn Naming.id(self) -> Str {
  if @is_first_id { "a" } else { "b" }
}

// Whether the book is sure to give the same character this name after the other.
fn Naming.replaces(self, other: Naming) -> Bool {
  (one, two) = (@when, other.when)
  is_later = one.chapter > two.chapter
    or (one.chapter == two.chapter
      and one.rank > two.rank
      and (one.edition == "" or one.edition == two.edition))
  is_later and @id() == other.id() and @name != other.name
}

fn Naming.written(self) -> Text { "[[character {@id()} from {@when.point}: {@name} {@id()}]]" }

fn expect_refused_or_latest(namings: [Naming]) {
  source = namings.map(naming => "{naming.written()}\n").join("")
  for at, naming in namings {
    if namings[..at].any(
      above => above.replaces(naming) and above.when.chapter == naming.when.chapter
    ) {
      expect refused_line(source) == at + 1
      return
    }
  }

  expect_latest_names(source, namings)
}

fn expect_latest_names(source: Str, namings: [Naming]) {
  last = handout_at(source, stops.size - 1)
  latest = namings.filter(naming => not namings.any(other => other.replaces(naming)))
  for id in namings.map(naming => naming.id()) {
    expect latest.any(naming => naming.id() == id and last.contains("**{naming.name} {id}**"))
  }
}

test "a character ends with a name that no other replaces, or the line at fault is refused" (
  namings: Namings,
) {
  expect_refused_or_latest(namings)
}

test "two names are put in order from any two points, whatever is written between them" {
  (one, two) = (each(When.all), each(When.all))
  for between in When.all {
    expect_refused_or_latest(
      [(Name.ann, one), (Name.ann, between), (Name.bob, two)].map(((name, when)) => Naming {
        is_first_id: true,
        name,
        when,
      })
    )
  }
}

type Placing = around | unclosed | on_heading | on_outer_heading | in_description

// A name in a section of its own, which has a spoiler mark.
data Marked { naming: Naming, mark: When, placing: Placing }
type MarkedNamings = List<Marked> where it.size <= 4

// The character is on the last of three lines.
fn Marked.written(self) -> Text {
  (mark, character) = ("[[spoiler {@mark.point}]]", @naming.written())
  match @placing {
    :around => "# A\n## B\n{mark}{character}[[/spoiler]]\n"
    :unclosed => "# A\n{mark}a\n{character}\n"
    :on_heading => "# A\n## B {mark}\n{character}\n"
    :on_outer_heading => "# A {mark}\n## B [[spoiler ch 1]]\n{character}\n"
    :in_description => "# A\n## B\n{character} {mark}a[[/spoiler]]\n"
  }
}

fn expect_refused_or_latest_among_marks(lines: [Marked]) {
  namings = lines.map(line => line.naming)
  source = lines.map(line => line.written()).join("")
  if refused_line(namings.map(naming => naming.written()).join("\n")) is not none {
    expect refused_line(source) is not none
    return
  }

  for at, Marked { naming, mark, placing } in lines {
    is_renamed = namings.any(other => other.id() == naming.id() and other.name != naming.name)
    if is_renamed and placing is not :in_description and mark.chapter > naming.when.chapter {
      expect refused_line(source) == 3 * (at + 1)
      return
    }
  }

  expect_latest_names(source, namings)
}

test "among spoiler marks too, a character ends with their latest name, or a line is refused" (
  lines: MarkedNamings,
) {
  expect_refused_or_latest_among_marks(lines)
}

test "a name's two dates are compared by chapter, whether the other name is above or below" {
  (when, mark) = (each(When.all), each(When.all))
  for placing in Placing.all {
    marked = Marked { naming: Naming { is_first_id: true, name: :ann, when }, mark, placing }
    other = Marked {
      naming: Naming { ..marked.naming, name: :bob, when: :first },
      mark: :first,
      placing,
    }

    expect_refused_or_latest_among_marks([marked, other])
    expect_refused_or_latest_among_marks([other, marked])
  }
}
