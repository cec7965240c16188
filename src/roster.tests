import ./samples { audio, large_print, paperback, sample_book }

fn members_of(text: Str) -> List<Member> { read(sample_book(), text) }

test "each row is a reader, even if a name repeats" {
  expect members_of("name,edition,at\nAnn,Large-Print,p. 57\nAnn,audio,ch 2\nBo,paperback,end") == [
    Member { name: "Ann", edition: large_print, position: :place(57) },
    Member { name: "Ann", edition: audio, position: :chapter(1) },
    Member { name: "Bo", edition: paperback, position: :end },
  ]
}

test "a reader needn't say where they are" {
  expect members_of("name,edition,at\nDee,audio,{each("", " ", "\"\"")}")
    == [Member { name: "Dee", edition: audio, position: none }]
}

test "reads a spreadsheet's export, with its other columns and empty rows" {
  header = "\u{feff},,\r\nPhone,AT,,Name,phone,Edition\r\n"
  expect members_of(header + ",\r\n5,0:00:12,x,\"Lee, Ann\",6,audio\r\n,,,,,,,,\r\n")
    == [Member { name: "Lee, Ann", edition: audio, position: :place(12) }]
}

test "spaces around a cell are ignored, and those inside it count as one" {
  name = each(" Ann Lee ", "\u{a0}Ann  Lee\t", " \"Ann Lee\" ", "\"Ann\nLee\"")
  expect members_of(" at , name , edition \n 5 ,{name}, \"large print\" ")
    == [Member { name: "Ann Lee", edition: large_print, position: :place(5) }]
}

fn expect_mistake(text: Str, line: Int, cause: Cause) {
  expect members_of(text) fails Mistake { .. }
  _ = members_of(text) catch mistake { expect mistake == Mistake { line, cause } }
}

test "a bad header is refused with its line" {
  header = each("name,edition", "name,at,x", "edition,at,x", "name,edition,at,AT", "Ann,audio,end")
  expect_mistake("\n{header}\nAnn,audio,end", 2, :roster(:bad_header))
  expect_mistake(each("", ",,\n"), 1, :roster(:bad_header))
}

test "a roster with no readers is refused at its header" {
  expect_mistake(",,\nname,edition,at\n{each("", ",,\n")}", 2, :roster(:no_readers))
}

test "a bad row is refused with its line" {
  above = "name,edition,at\n\"Ann\nLee\",audio,end\n,,\n"
  expect_mistake(above + "\"Bo,audio,end", 5, :roster(:not_csv))
  expect_mistake(above + each("Bo,audio", "Bo,audio,end,"), 5, :roster(:wrong_cell_count))
  expect_mistake(above + each(",audio,end", " ,audio,"), 5, :roster(:no_name))
  expect_mistake(above + each("Bo,tape,end", "Bo,tape,", "Bo,,"), 5, :reader(:unknown_edition))
  expect_mistake(above + "Bo,paperback,71", 5, :reader(:after_end))
  expect_mistake(above + "Bo,paperback,ch 9", 5, :reader(:unknown_chapter))
  expect_mistake(above + "Bo,paperback,halfway", 5, :reader(:not_a_page))
  expect_mistake(above + "Bo,audio,1:15", 5, :reader(:not_a_time))
}

test "a row isn't empty if it has something in a column that's ignored" {
  expect_mistake("name,edition,at,phone\n,,,555-0101", 2, :roster(:no_name))
}
