// Checks who is one person with whom, on generated casts in which names are often shared.
import ./helpers { indexes, word }
import ./journey { Secret, handout_at_stop, stops }

type Id = a | b | c
type Name = ann | bob | cy

// Each mention is described by a word of its own, which shows which entry it went into.
data Mention { id: Id, name: Name, secret: Secret? }
type Mentions = List<Mention> where it.size <= 9

fn Mention.chapter(self) -> Int { @secret?.chapter else 0 }
fn Mention.is_known(self, stop: Int) -> Bool { (@secret?.first_stop else 0) <= stop }

// Everyone is first met under some name, so that the text can always name them.
fn with_introductions(names: [Name; 3], later: [Mention]) -> List<Mention> {
  Id.all.map(id => Mention { id, name: names[Int(id)], secret: none }) + later
}

fn source_of(mentions: [Mention], written: [Int]) -> Text {
  var source = "[[name a]] [[name b]] [[name c]]\n\n"
  for at in written {
    from = mentions[at].secret.map(it => " from {it.point}") else ""
    source += "[[character {mentions[at].id}{from}: {mentions[at].name}]] {word(at)}\n"
  }

  source
}

fn whole_handout(mentions: [Mention], stop: Int) -> Text {
  handout_at_stop(stop, source_of(mentions, indexes(0, mentions.size)))
}

fn known_at(mentions: [Mention], stop: Int) -> List<Int> {
  indexes(0, mentions.size).filter(at => mentions[at].is_known(stop))
}

// The model gives each ID a name of its own, and keeps which pairs of them are one person.
fn expected_handout(mentions: [Mention], stop: Int) -> Text {
  known = known_at(mentions, stop).sorted_by(at => mentions[at].chapter())
  var names = Map<Id, Name>(), renamed = Set<Id>(), same = Set.of(Id.all.map(id => (id, id)))
  for chapter in known.chunks_by(at => mentions[at].chapter()) {
    for at in chapter {
      for id in Id.all.filter(id => same.has((id, mentions[at].id))) {
        if names.get(id) is some(name) and name != mentions[at].name { renamed.add(id) }
        names[id] = mentions[at].name
      }
    }

    for one in Id.all {
      for other in Id.all.filter(other => names[other] == names[one]) {
        if renamed.any(id => names[id] == names[one]) { same.add((one, other)) }
      }
    }
  }

  var text = "{names[:a]} {names[:b]} {names[:c]}\n\n## Characters\n\n"
  for id in Id.all.filter(id => Id.all.first_where(first => same.has((first, id))) == id) {
    own = known.filter(at => same.has((id, mentions[at].id)))
    earlier = Set.of(own.map(at => mentions[at].name)).filter(name => name != names[id])
    text += "- **{names[id]}**"
    if not earlier.is_empty() {
      text += " (earlier: {earlier.map(name => name.name).join("; ")})"
    }

    text += ": {own.map(word).join(" ")}\n"
  }

  text
}

test "the names and the list match the model's" (names: [Name; 3], later: Mentions) {
  mentions = with_introductions(names, later)
  for stop in 0..stops.size {
    expect whole_handout(mentions, stop) == expected_handout(mentions, stop)
  }
}

fn share_entry(handout: Str, one: Int, other: Int) -> Bool {
  handout.lines().any(line => line.contains(word(one)) and line.contains(word(other)))
}

test "two who are one person when a chapter ends never come apart" (
  names: [Name; 3],
  later: Mentions,
) {
  mentions = with_introductions(names, later)
  handouts = indexes(0, stops.size).map(stop => whole_handout(mentions, stop))
  for stop in 0..stops.size {
    if stops[stop] is "26" | "50" { continue }  // Only some of chapter 2's names are in.
    for (one, other) in [(0, 1), (0, 2), (1, 2)] {
      if share_entry(handouts[stop], one, other) {
        expect handouts[stop..].all(handout => share_entry(handout, one, other))
      }
    }
  }
}

test "names that haven't been read make no difference" (names: [Name; 3], later: Mentions) {
  mentions = with_introductions(names, later)
  for stop in 0..stops.size {
    expect whole_handout(mentions, stop)
      == handout_at_stop(stop, source_of(mentions, known_at(mentions, stop)))
  }
}
