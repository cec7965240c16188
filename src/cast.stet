// The characters that a reader has met, and what that reader knows them as.
import unicode
import ./ink { shows }
import ./labels
import ./pieces { Character, Piece }

type Person { name: Text, is_renamed: Bool = false }

// Each character's ID leads to a position in `people`. IDs that share one are the same person.
pub type Cast { people: List<Person> = [], person_of: Map<Text, Size> = Map() }
  claim every _, at in @person_of { at < @people.size }

// Takes the pieces of a trimmed guide. A person goes by the name that came out last. They're only
// joined once a chapter's names are all in, since halfway through a swap two share a name.
pub fn gather(pieces: [Piece]) -> Cast {
  mentions = pieces.filter_map(piece => if piece.part is :character(found) { found } else { none })
  in_order = mentions.sorted_by(each => each.chapters_needed)
  var known = Cast {}
  for chapter in in_order.chunks_by(each => each.chapters_needed) {
    for mention in chapter { known.learn_name(mention) }
    known.join_unmasked()
  }

  known
}

fn Cast.learn_name(edit self, mention: Character) {
  if @person_of.get(mention.id) is some(at) {
    if @people[at].name != mention.name {
      @people[at] = Person { name: mention.name, is_renamed: true }
    }
  } else {
    @person_of[mention.id] = @people.size
    @people.push(Person { name: mention.name })
  }
}

// Characters are one person once one of them has turned out to have the others' name. Two who were
// only introduced alike, such as two strangers, aren't.
fn Cast.join_unmasked(edit self) {
  // Nobody's name changes, so only those who share a name are joined, and nobody comes apart.
  claim every id, before in old @person_of {
    @person_of.get(id) is some(after) and @people[after].name == (old @people)[before].name
  }

  claim every one, at in old @person_of {
    every other, other_at in old @person_of {
      if at == other_at { @person_of.get(one) == @person_of.get(other) }
    }
  }

  var renamed_to = Map<Text, Size>()
  for _, at in @person_of {
    invariant every name, person in renamed_to {
      person < @people.size and @people[person].name == name
    }

    if @people[at].is_renamed { renamed_to[@people[at].name] = at }
  }

  for _, edit at in @person_of {
    invariant @people == old @people
    invariant every id: Text {
      @person_of.get(id)
        == if _rest.has(id) {
          (old @person_of).get(id)
        } else {
          (old @person_of).get(id).map(before => renamed_to.get(@people[before].name) else before)
        }
    }

    at = renamed_to.get(@people[at].name) else at
  }
}

// A passage may be safe even though it mentions a character who hasn't been introduced.
pub fn Cast.name_of(self, id: Str, is_capitalized: Bool) -> Text {
  name: Str = if @person_of.get(id) is some(at) { @people[at].name } else { "someone" }
  if not is_capitalized { return name }

  var chars = name.char_list()
  if edit chars.get(0) is some(first) { first = unicode.title_char(first) }
  chars.map(c => "{c}").join("")
}

type Entry { name: Text, earlier_names: Set<Text> = Set(), descriptions: List<Text> = [] }

// Returns a line for each person, in the order that they came into the story. Earlier names and
// descriptions are kept, so that reading further takes nothing away.
pub fn Cast.list(self, described: [(Character, Text)]) -> List<Text> {
  claim every each in described {
    any line in result { shows_mention(line, each.0.name, each.1) }
  }

  @entries(described).values().map(entry => entry.to_text())
}

fn Cast.entries(self, described: [(Character, Text)]) -> Map<Size, Entry> {
  claim every each in described { is_entered(each, self, result) }

  var entries = Map<Size, Entry>()
  in_order = described.sorted_by(each => each.0.chapters_needed)
  for at, (mention, description) in in_order {
    invariant every done in 0..at { is_entered(in_order[done], self, entries) }

    person = @person_of[mention.id]
    entries.get_or_insert(person, Entry { name: @people[person].name })
      .add(mention.name, description)
  }

  entries
}

fn Entry.add(edit self, name: Text, description: Text) {
  claim tells(self, name, description)
  claim every one: Text {
    every other: Text {
      if tells(old self, one, other) { tells(self, one, other) }
    }
  }

  if name != @name { @earlier_names.add(name) }
  if labels.has_letter_or_digit(description) { @descriptions.push(description) }
}

fn Entry.to_text(self) -> Text {
  claim every name: Text {
    every description: Text {
      if tells(self, name, description) { shows_mention(result, name, description) }
    }
  }

  var text = "- **"
  ink.add(edit text, @name)
  ink.add(edit text, "**")
  add_list(edit text, " (earlier: ", @earlier_names.keys(), "; ")
  if not @earlier_names.is_empty() { ink.add(edit text, ")") }
  add_list(edit text, ": ", @descriptions, " ")
  text
}

fn add_list(edit text: Text, lead: Str, items: [Text], separator: Str) {
  claim text == old text or shows(text, old text)
  claim every item in items { shows(text, item) }

  for at, item in items {
    ink.add(edit text, if at == 0 { lead } else { separator })
    ink.add(edit text, item)
  }
}

pub spec fn shows_mention(text: [u8], name: Text, description: Text) -> Bool {
  shows(text, name) and if labels.has_letter_or_digit(description) { shows(text, description) }
}

spec fn is_entered(described: (Character, Text), known: Cast, entries: Map<Size, Entry>) -> Bool {
  known.person_of.get(described.0.id) is some(person)
    and entries.get(person) is some(entry)
    and tells(entry, described.0.name, described.1)
}

// Whether the entry has this name, and this description if it says anything.
spec fn tells(entry: Entry, name: Text, description: Text) -> Bool {
  opaque
  (entry.name == name or entry.earlier_names.has(name))
    and if labels.has_letter_or_digit(description) { entry.descriptions.has(description) }
}
