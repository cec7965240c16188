// The pieces that a guide is split into. A reader gets all of a piece or none of it.
import ./book { Book, Point, is_point }
import ./labels
import ./references { Reference }
import ./typos

pub const deepest_level = 6
pub type Level = Int where 1 <= it <= deepest_level

pub data Heading { level: Level, role: Role = :introduces }

// Says when a heading that isn't hidden is printed. It goes by the guide as it was written, whereas
// which heading is the title goes by what one reader gets (see `handout.first_section`).
pub type Role =
  | opens_guide  // level 1 and on the guide's first line, so always printed
  | introduces   // written with something under it, and only printed with some of that
  | has_no_body  // written with nothing under it, as a question may be, so always printed

// One name of a character, and the point from which it's known.
pub data Character {
  id: Text,
  name: Text,
  from: Point?,
  chapters_needed: Size = 0,  // how far into the book the marks around it reach, to order the names
}

pub type Part =
  | blank             // an empty line
  | heading(Heading)  // always the first piece of its line, with the title in the others
  | indent(Text)
  | text(Text)
  | reference(Reference)
  | character(Character)  // the rest of its line describes the character
  | name(id: Text, is_capitalized: Bool)
  // A bullet, a label, punctuation, spaces, or a block's opening fence with any "text" after it.
  // It's only printed if its line has content or an ornament.
  | filler(Text)
  // Filler on a line that was written with no content, such as a rule or a fence. It's printed, but
  // keeps no heading.
  | ornament(Text)

// Three questions are asked of a part. Layout asks the first, and trimming asks the other two about
// a line whose passages are all hidden.
//
//                                     is_content   brings_out_line   is_dropped_with_line
//   a heading or a name               yes          yes               no
//   text with words                   yes          yes               yes
//   text of labels and punctuation    yes          no                yes
//   a reference                       yes          no                yes
//   a character                       yes          no                no
//   filler, other than spaces         no           no                yes
//   anything else                     no           no                no

// Whether this gives a reader something to read.
pub fn Part.is_content(self) -> Bool {
  // The claims about what's printed call this, and would be silent on any words that it left out.
  claim if self is :text(_) | :reference(_) | :name(_, _) { result }

  match self {
    :heading(_) | :text(_) | :reference(_) | :character(_) | :name(_, _) => true
    :blank | :indent(_) | :filler(_) | :ornament(_) => false
  }
}

// Whether this is worth printing even if the passages on its line are hidden. A character's mark
// isn't part of their description, so it doesn't bring that out.
pub fn Part.brings_out_line(self) -> Bool {
  match self {
    :heading(_) | :name(_, _) => true
    :text(text) => not labels.is_just_labels_and_punctuation(text)
    :character(_) | :reference(_) | :blank | :indent(_) | :filler(_) | :ornament(_) => false
  }
}

// Whether this is taken out of a line that nothing brings out.
pub fn Part.is_dropped_with_line(self) -> Bool {
  self is :text(_) | :reference(_) | :filler(_) and not @is_space()
}

pub fn Part.is_space(self) -> Bool {
  // The claims about what an unclosed mark covers call this, to say which heading is just below it.
  claim if self is :blank or (self is :filler(text) and text.chars.all(c => c.is_space())) {
    result
  }

  claim if result { self is :blank | :filler(_) }

  self is :blank or (self is :filler(text) and typos.looks_blank(text))
}

pub data Piece { line: Int, part: Part }

pub spec fn are_pieces_in_book(pieces: [Piece], book: Book) -> Bool {
  every piece in pieces { is_part_in_book(piece.part, book) }
}

pub spec fn is_part_in_book(part: Part, book: Book) -> Bool {
  if part is :character(character) and character.from is some(point) { is_point(book, point) }
}

// Later steps may note what a piece is for, but can't move it or change what it says.
pub spec fn say_the_same(before: [Piece], after: [Piece]) -> Bool {
  before.size == after.size and every at in 0..before.size {
    before[at].line == after[at].line and says_the_same(before[at].part, after[at].part)
  }
}

spec fn says_the_same(before: Part, after: Part) -> Bool {
  match before {
    :heading(one) => after is :heading(other) and one.level == other.level
    :character(one) => after is :character(other) and one.id == other.id and one.name == other.name
    :ornament(one) => after is :ornament(other) | :text(other) and one == other
    else => before == after
  }
}

// The pieces are in the order of their lines, and each line is well formed.
pub spec fn are_lines(pieces: [Piece]) -> Bool {
  every later in 0..pieces.size {
    every earlier in 0..later { comes_before(pieces[earlier], pieces[later]) }
  }
}

pub spec fn comes_before(earlier: Piece, later: Piece) -> Bool {
  earlier.line < later.line or (earlier.line == later.line and can_follow(earlier.part, later.part))
}

// A heading begins its line, a blank is all of its line, and a character's line has no ornament.
pub spec fn can_follow(earlier: Part, later: Part) -> Bool {
  earlier is not :blank
    and later is not :blank | :heading(_)
    and not (earlier is :ornament(_) and later is :character(_))
}

// Among the first `count` pieces, no words come before a character on their line.
pub spec fn do_characters_lead(pieces: [Piece], count: Int) -> Bool {
  count <= pieces.size and every later in 0..count {
    every earlier in 0..later {
      if pieces[later].part is :character(_) and pieces[earlier].part.is_content() {
        pieces[earlier].line != pieces[later].line
      }
    }
  }
}
