// Lays out what a reader is given.
import ./book { Book, Reader }
import ./guide { Guide }
import ./lines

pub fn write(book: Book, reader: Reader, whole: Guide) -> Text {
  lines.to_text(lines.join(whole.trim(book, reader)))
}
