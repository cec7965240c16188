// Says how far readers have got.
import printf
import ./book { Book, Reader, is_behind, is_reader }
import ./notation
import ./roster { Member }

// Returns a line for each member, beginning with those who hold the handout back.
pub fn report(book: Book, members: [Member]) -> Text {
  in_order =
    members.sorted_by(member => (member.position is not none, book.chapters_read(member.reader())))
  in_order.map(member => line_for(book, member)).join("")
}

fn line_for(book: Book, member: Member) -> Text {
  status = if member.position is none {
    "no position given"
  } else {
    last_finished(book, member.reader()).map(part => "finished {part}") else "no chapter finished"
  }

  // Anyone may have written on a sign-up sheet, and this goes to a terminal.
  name = printf.replace_control_chars(member.name)
  "{name} ({book.editions[member.edition].name}): {status}\n"
}

// Tells a meeting where to stop talking. `common` has passed just what everyone there has.
pub fn of_everyone(book: Book, common: Reader) -> Text {
  proved require is_reader(book, common)
  claim if common.position is :end { result == "Everyone has finished the book." }
  claim every chapter in 0..book.chapters.size {
    if common.position is not :end
        and is_behind(book, common, :chapter(chapter))
        and not is_behind(book, common, :chapter(chapter + 1)) {
      result == "Everyone has finished " + notation.chapter_text(book.chapters[chapter]) + "."
    }
  }

  claim if not is_behind(book, common, :chapter(0)) {
    result == "Not everyone has finished the first chapter."
  }

  last_finished(book, common).map(part => "Everyone has finished {part}.")
    else "Not everyone has finished the first chapter."
}

// Returns "the book", or a chapter such as "chapter 2" or "Prologue".
fn last_finished(book: Book, reader: Reader) -> Text? {
  count = book.chapters_read(reader)
  if count == book.chapters.size { return "the book" }
  if count == 0 { none } else { notation.chapter_text(book.chapters[count - 1]) }
}
