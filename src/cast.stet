// The characters that a reader has met, and what that reader knows them as.
import unicode
import ./markup { Character, Piece }

pub type Cast { names: Map<Text, Text>, renamed_to: Set<Text> }

// Takes the pieces of a trimmed guide. A character goes by the name that came out last.
pub fn gather(pieces: [Piece]) -> Cast {
  mentions = pieces.filter_map(piece => if piece.part is :character(found) { found } else { none })
  var names = Map<Text, Text>(), renamed = Set<Text>()
  for mention in mentions.sorted_by(each => each.chapters_needed) {
    if names.get(mention.id) is some(name) and name != mention.name { renamed.add(mention.id) }
    names[mention.id] = mention.name
  }

  renamed_to = Set.of(renamed.map(id => names[id]))
  Cast { names, renamed_to }
}

// A passage may be safe even though it mentions a character who hasn't been introduced.
pub fn Cast.name_of(self, id: Str, is_capitalized: Bool) -> Text {
  name: Str = @names.get(id) else "someone"
  if not is_capitalized { return name }

  var chars = name.char_list()
  if edit chars.get(0) is some(first) { first = unicode.title_char(first) }
  chars.map(c => "{c}").join("")
}

// Two characters share an entry once one of them has turned out to have the other's name. Two who
// were only introduced alike, such as two strangers, don't.
type Identity = unmasked(name: Text) | separate(id: Text)

type Entry { name: Text, earlier_names: Set<Text> = Set(), descriptions: List<Text> = [] }

// Returns a line for each person, in the order that they came into the story. Earlier names and
// descriptions are kept, so that reading further takes nothing away.
pub fn Cast.list(self, described: [(Character, Text)]) -> List<Text> {
  var entries = Map<Identity, Entry>()
  for (mention, description) in described.sorted_by(each => each.0.chapters_needed) {
    name = @names[mention.id]
    identity: Identity = if @renamed_to.has(name) { :unmasked(name) } else { :separate(mention.id) }
    edit entry = entries.get_or_insert(identity, Entry { name })
    if mention.name != name { entry.earlier_names.add(mention.name) }
    if markup.has_letter_or_digit(description) { entry.descriptions.push(description) }
  }

  entries.values().map(entry => entry.to_text())
}

fn Entry.to_text(self) -> Text {
  var text = "- **{@name}**"
  if not @earlier_names.is_empty() { text.add(" (earlier: {@earlier_names.keys().join("; ")})") }
  if not @descriptions.is_empty() { text.add(": {@descriptions.join(" ")}") }
  text
}
