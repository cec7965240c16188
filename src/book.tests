import ./samples { audio, large_print, paperback, sample_book }

fn passed(edition: Size, position: Position, point: Point) -> Bool {
  sample_book().has_passed(Reader { edition, position }, point)
}

test "a page of the reader's own edition is passed on the next page" {
  expect not passed(paperback, :place(15), :place(paperback, 15))
  expect passed(paperback, :place(16), :place(paperback, 15))
}

test "a page of another edition is passed when its chapter is over" {
  expect not passed(audio, :place(3599), :place(paperback, 11))
  expect passed(audio, :place(3600), :place(paperback, 30))
  expect not passed(audio, :place(3600), :place(paperback, 31))
}

test "a reader in a chapter has read only the ones before it" {
  expect passed(paperback, :chapter(1), :chapter(0))
  expect not passed(paperback, :chapter(1), :chapter(1))
  expect not passed(paperback, :chapter(1), :place(paperback, 11))
}

test "a page that two chapters share is taken in whichever way hides more" {
  expect not passed(large_print, :place(50), :chapter(1))
  expect passed(large_print, :place(51), :chapter(1))
  expect not passed(paperback, :place(60), :place(large_print, 50))
}

test "only the end passes the last page" {
  expect not passed(paperback, :place(70), :place(paperback, 70))
  expect not passed(paperback, :place(70), :chapter(3))
  expect passed(paperback, :end, :chapter(3))
}

type WordCount = Int where 1 <= it <= 9
data Layout { words_per_page: WordCount, chapters_run_on: Bool }

// Sets a story in type, and returns its edition and the page of each word.
fn typeset(chapter_lengths: [WordCount], layout: Layout) -> (Edition, List<Place>) {
  var starts = List<Start>(), pages = List<Place>(), page = 1, words_on_page = 0
  for length in chapter_lengths {
    for word in 0..length {
      needs_new_page = word == 0 and words_on_page > 0 and not layout.chapters_run_on
      if needs_new_page or words_on_page == layout.words_per_page {
        page += 1
        words_on_page = 0
      }

      if word == 0 {
        starts.push(Start { place: page, is_partway: words_on_page > 0 })
      }

      pages.push(page)
      words_on_page += 1
    }
  }

  (Edition { name: "", unit: :pages, starts, last: page }, pages)
}

test "however a story is typeset, nobody has passed a word that they haven't read" (
  first_length: WordCount,
  more_lengths: List<WordCount>,
  layouts: [Layout; 2],
) {
  lengths: List<WordCount> = [first_length] + more_lengths.first_items(6)
  printings = layouts.map(layout => typeset(lengths, layout))
  story = Book { chapters: lengths.map(_ => ""), editions: printings.map(each => each.0) }
  for marked_in, (_, marked_pages) in printings {
    for next_word, page in printings[0].1 {
      reader = Reader { edition: 0, position: :place(page) }
      for unread_page in marked_pages[next_word..] {
        expect not story.has_passed(reader, :place(marked_in, unread_page))
      }
    }
  }
}
