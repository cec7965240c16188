import ./chapter_table
import ./guide
import ./samples { audio, large_print, paperback, sample_book }

fn position(edition: Str, text: Str) -> Position { reader(sample_book(), edition, text).position }

test "a reader's position" {
  expect reader(sample_book(), "Large-Print", each("57", "p. 57", "p.57", "page 57"))
    == Reader { edition: large_print, position: :place(57) }
  expect position("audio", "1:02:03") == :place(3723)
  expect position("audio", "chapter epilogue") == :chapter(3)
  expect position("audio", "End") == :end
}

test "a reader can be in the front matter, but not past the end" {
  expect position("large print", "0") == :place(0)
  expect position("paperback", "70") == :place(70)
  expect position("paperback", "71") fails :after_end
}

test "a position that doesn't fit the edition is refused" {
  expect position("hardback", "5") fails :unknown_edition
  expect position("paperback", "ch 9") fails :unknown_chapter
  expect position("paperback", each("", "0:00:05", "audio 5", "5 6")) fails :not_a_page
  expect position("audio", each("57", "1:02")) fails :not_a_time
}

test "a librarian's point" {
  expect point(sample_book(), "ch. 2") == :chapter(1)
  expect point(sample_book(), "end") == :chapter(3)
  expect point(sample_book(), "paperback 57") == :place(paperback, 57)
  expect point(sample_book(), "large print p. 57") == :place(large_print, 57)
  expect point(sample_book(), "audio 0:20:00") == :place(audio, 1200)
}

test "a point has to be in the story, and say which edition it counts in" {
  expect point(sample_book(), each("", "57", "p. 57")) fails :not_a_point
  expect point(sample_book(), "hardback 57") fails :unknown_edition
  expect point(sample_book(), "large print 4") fails :before_start
  expect point(sample_book(), "large print 121") fails :after_end
}

test "a reference can be a range" {
  expect reference(sample_book(), each("paperback 5-7", "paperback pp. 5–7"))
    == :places(paperback, 5, 7)
  expect reference(sample_book(), "audio 0:01:00") == :places(audio, 60, 60)
  expect reference(sample_book(), "paperback 17-9") fails :backward_range
  expect reference(sample_book(), "large print 4-6") fails :before_start
  expect reference(sample_book(), "paperback 5-71") fails :after_end
  expect reference(sample_book(), "paperback 5-") fails :not_a_page
}

test "a chapter's label can have a colon, even in a character's mark" {
  novel = chapter_table.read("chapter,paperback\nInterlude,1\n2,11\nInterlude: Anna,31\nend,70")
  whole = guide.read(novel, "[[character a from ch Interlude: Anna: the thief]]")
  expect whole.trim(novel, reader(novel, "paperback", "12")).is_empty()
}

test "a table can say \"page\" in a heading, and \"Chapter\" in a label" {
  novel = chapter_table.read("chapter,Kindle page\nChapter 1,1\nChapter 2,11\nend,70")
  expect point(novel, "Kindle page 12") == :place(0, 12)
  expect point(novel, each("Chapter 2", "ch 2")) == :chapter(1)
}

table Word | written: Str {
  plain    | "Part"
  colon    | "Part:"
  number   | "2"
  chapter  | "Chapter"
  page     | "page"
  p        | "p."
  from     | "from"
  end      | "end"
}

type Words = List<Word> where 1 <= it.size <= 3

test "every chapter and edition that a table accepts can be named, and isn't taken for another" (
  labels: [Words; 2],
  names: [Words; 2],
) {
  [first, second] = labels.map(words => words.map(word => word.written).join(" ")) else panic("two")
  editions = names.map(words => words.map(word => word.written).join(" "))
  csv = "chapter,{editions.join(",")}\n{first},1,1\n{second},5,5\nend,9,9"
  novel = chapter_table.read(csv) catch _ { return }
  for at in 0..2 {
    for (written, meant) in [
      ("ch {novel.chapters[at]}", Point.chapter(at)),
      ("{editions[at]} 7", Point.place(at, 7)),
    ] {
      for mark in ["[[spoiler {written}]]", "[[character a from {written}: Dr: Who]]"] {
        expect guide.read(novel, mark).spoilers.map(spoiler => spoiler.point) == [meant]
      }
    }
  }
}
