// Checks that a slip which a librarian could make, and might not see, never prints a secret.
import server/scenarios
import ./commands { expect_mistake_on }
import ./drafts { Draft }
import ./guide
import ./helpers { handout_at, refused_line }
import ./mistakes { Mistake }
import ./tables { Cited, Pick, Table }

test "a `from` after the colon isn't taken for part of the name" {
  expect handout_at("1", "[[character a: Edda from ch 3]] The thief.") fails Mistake { line: 1, .. }
}

test "a name or a reference in single brackets is refused" {
  line = each("Who is [name edda]?", "See [ref paperback 5].", "[character a from ch 33: Edda]")
  expect handout_at("1", "{line}\n[[character edda: the ringer]]") fails Mistake { line: 1, .. }
}

table Aside | before: Str | after: Str {
  plain     | " from "    | ""
  capital   | " From "    | ""
  bracketed | " (from "   | ")"
  cramped   | "(from "    | ")"
  comma     | ", from "   | "."
  colon     | " from "    | ":"
}

test "a `from` is refused on the wrong side of the colon, whatever its point" (
  chart: Table,
  pick: Pick,
  aside: Aside,
  is_before_name: Bool,
) {
  clause = aside.before + chart.point(pick) + aside.after
  name = if is_before_name { "{clause} Edda from the sea" } else { "Edda from the sea{clause}" }
  expect guide.read(chart.book(), "[[character a: {name}]]") fails Mistake { line: 1, .. }
}

test "any mark that hides or converts something is refused in single brackets" (
  chart: Table,
  pick: Pick,
  cited: Cited,
) {
  point = chart.point(pick)
  for mark in [
    "spoiler {point}",
    "/spoiler",
    "ref {chart.reference(cited)}",
    "character a from {point}: Edda",
    "character a: Edda from {point}",
    "name a",
    "Name A",
  ] {
    source = "See [{mark}].\n[[character a: A]]"
    expect guide.read(chart.book(), source) fails Mistake { line: 1, .. }
  }
}

test "a mark in curly brackets is refused" with scenarios {
  expect_mistake_on(5, "# Guide\n\n## Questions\n\n\{\{spoiler ch 3}}Ann is the killer\n")
}

test "curly brackets are refused just where a single square one is" {
  before = each("", "a ", "## A ", "~~~\n", `\`, "[[character a: A]] ", "[[character a: ")
  mark = each("", " ", "\u{a0}", "\u{200b}") + each("spoiler ch 3", "SPOILER", "/spoiler", "spoil")
  after = if before.ends_with(": ") { " Edda]]" } else { " Edda" }
  expect refused_line("{before}\{{mark}}{after}") == refused_line("{before}[{mark}]{after}")
}

test "a guide that was exported with escaped brackets is refused" with scenarios {
  line = `\[\[spoiler ch 4\]\]Tomas did it.\[\[/spoiler\]\]`
  expect_mistake_on(5, "# Guide\n\n## Questions\n\n{line}\n")
}

fn exported(text: Str) -> Text { text.replace("[", `\[`).replace("]", `\]`) }

test "any guide is refused at its first mark once its brackets are escaped" (draft: Draft) {
  source = draft.source()
  first = source.lines().find_where(line => line.contains("[[")).map(at => at + 1)
  expect refused_line(exported(source)) == first
  expect refused_line(exported(source).upper_ascii()) == first
}

test "each kind of escaped mark is refused, wherever it is" {
  before = each("", "a ", "## A ", "~~~\n", "> ```\n> ", "[[spoiler ch 1]]", exported("[[a]] ["))
  keyword = each("spoiler", "/spoiler", "character", "name", "Name", "REF", "\u{200b}r\u{ad}ef")
  source = before + exported("[[{keyword}{each("", "]]", " ch 3]]", "\u{a0}a]]", ": a")}")
  expect refused_line(source) == source.lines().size
  expect refused_line("[[character a: {exported("[[{keyword}")} a]]") == 1
}

test "any other escape is plain text" {
  inside = each("[spoilers]", "[reference]", "[ref1]", "[nameé]", "[/name]", "[ name a]", "[]")
  line = exported(each("[{inside}]", "[spoiler alert]", "[ [name a]]"))
  expect handout_at("1", line) == "{line}\n"
}

test "words that only resemble a mark are printed" {
  name = each("the man from London", "Ann from End Cottage", "the monk from Chapter House")
  line = each("[name withheld]", "[ref needed]", "[ref 12]", "[character note: kind]")
  expect handout_at("1", "{line}\n[[character a: {name}]]")
    == "{line}\n\n## Characters\n\n- **{name}**\n"
}

test "an invisible character doesn't give away a hidden heading" {
  source = each(
    "a\n\u{feff}## Edda [[spoiler ch 3]]",
    "a\n\u{200b}## Edda\n[[spoiler ch 3]]b[[/spoiler]]",
    "a\n##\u{a0}Edda\n[[spoiler ch 3]]b[[/spoiler]]",
  )
  expect handout_at("1", source) fails Mistake { line: 2, .. }
}

test "a guide in UTF-16 isn't printed whole" {
  wide = "[[spoiler ch 3]]Edda".char_list().map(c => "{c}\u{0}").join("")
  expect handout_at("1", wide) fails Mistake { line: 1, .. }
}

test "a carriage return ends a line" {
  expect handout_at("1", "a\r\r## Edda [[spoiler ch 3]]\rb") == "a\n"
}

const ways_to_hide: List<Text> = [
  "[[spoiler ch 3]]Edda[[/spoiler]]",
  "## Edda [[spoiler ch 3]]\nEdda",
  "[[spoiler ch 3]]## Edda[[/spoiler]]\nEdda",
  "[[spoiler ch 3]]\n\n## Edda\nEdda",
  "a [[spoiler ch 3]]\n## Edda\nEdda",
  "## Edda\n\n**1.** [[spoiler ch 3]]Edda[[/spoiler]]",
  "[[spoiler ch 3]]\n~~~\n# Edda\n~~~\nEdda",
  "~~~\na\n~~~\n## Edda\n[[spoiler ch 3]]Edda",
  "## Edda\n[[character a from ch 3: Edda]] Edda",
]

fn expect_refused_or_hidden(source: Str) {
  printed = handout_at("1", "Welcome.\n{source}") catch Mistake { .. } { return }
  expect printed.starts_with("Welcome.\n") and not printed.contains("Edda")
}

test "an invisible character anywhere in a guide is refused, or shows nothing more" {
  source = each(ways_to_hide)
  unseen = each("\u{feff}", "\u{200b}", "\u{200f}", "\u{2060}", "\u{ad}", "\u{0}")
  for at in 0..=source.size {
    expect_refused_or_hidden(source[..at] + unseen + source[at..])
  }
}

test "an odd kind of space anywhere in a guide is refused, or shows nothing more" {
  source = each(ways_to_hide)
  space = each("\t", "\u{a0}", "\u{202f}", "\u{3000}")
  for at in 0..source.size {
    if source[at] == ' ' {
      expect_refused_or_hidden(source[..at] + space + source[at + 1..])
    }
  }
}

test "invisible characters and odd spaces among words are printed as they are" {
  line = "a\u{200c}b\u{a0}? ❤\u{fe0f} [[name a]]\u{200f}"
  expect handout_at("1", "{line}\n[[character a: A\u{200c}B]]")
    .starts_with(line.replace("[[name a]]", "A\u{200c}B") + "\n")
}

test "how lines end makes no difference" (draft: Draft) {
  source = draft.source()
  for ending in ["\r\n", "\r", "\r\r\n"] {
    expect handout_at("ch 3", source.replace("\n", ending)) == handout_at("ch 3", source)
  }
}

test "the end of a secret description isn't printed when it's a number" {
  expect handout_at("1", "[[character a from ch 3: Edda]] She died in\n1984.") fails Mistake {
    line: 2,
    ..,
  }
}

test "a secret description is refused or hidden wherever it wraps, however it's marked" {
  character = each(
    "[[character a from ch 3: A]]",
    "[[spoiler ch 3]][[character a: A]][[/spoiler]]",
    "[[spoiler ch 3]]\n[[character a: A]][[/spoiler]]",
    "[[spoiler ch 3]][[character a: A]]",
  )
  ending = each("it", "1984", "1984.", "(1984)", "**7.**", "K.", "U.S.", "é.", "[[name a]]")
  source = "{character} She hid\n{each("", "  ")}{ending}"
  expect (handout_at("1", source) catch Mistake { .. } { "" }) == ""
}
