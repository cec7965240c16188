import ./samples { sample_book, sample_table }

test "reads pages, times and a chapter that starts partway down a page" {
  expect read(sample_table) == sample_book()
}

test "reads a spreadsheet's export" {
  exported = "\u{feff}" + sample_table.replace(",", ", ").replace("\n", "\r\n") + "\r\n,,,\r\n"
  expect read(exported) == sample_book()
}

test "short chapters can share a page" {
  expect read("chapter,a\n1,1\n2,1+\n3,1+\nend,1").chapters.size == 3
}

fn expect_mistake(text: Str, line: Int, problem: Problem) {
  expect read(text) fails Mistake { .. }
  _ = read(text) catch mistake { expect mistake == Mistake { line, problem } }
}

test "a bad header is refused" {
  expect_mistake(each("", "chapter\n1\nend", "1,1\n2,5\nend,9"), 1, :no_editions)
  expect_mistake(each("chapter,a,A", "chapter,a,", "chapter,ch a"), 1, :bad_edition_name)
}

test "a bad row is refused with its line" {
  expect_mistake("chapter,a\n\"1,1\nend,9", 2, :not_csv)
  expect_mistake("chapter,a\n\n1,1,2\nend,9", 3, :wrong_cell_count)
  expect_mistake("chapter,a\n1,1\n{each("1", "", "end")},5\nend,9", 3, :bad_chapter_label)
  expect_mistake("chapter,a\n1,1\n2,{each("", "x", "0:00:05")}\nend,9", 3, :bad_place)
  expect_mistake("chapter,a\n1,5\n2,{each("4", "4+", "5")}\nend,9", 3, :out_of_order)
}

test "a table has to say where the book ends" {
  expect_mistake("chapter,a\n1,1\n2,5", 3, :no_end)
  expect_mistake("chapter,a\nend,5", 2, :no_end)
  expect_mistake("chapter,a\n1,5\nend,4", 3, :ends_early)
}
