test "pages and times" {
  expect read_place(:pages, "57") == 57
  expect read_place(:seconds, "1:02:03") == 3723
  expect read_place(:seconds, "31:00:59") == 111_659
}

test "what isn't a page" {
  expect read_place(:pages, each("", "-1", "+1", "xii", "1:00:00", "99999999999999999999")) is none
}

test "what isn't a time" {
  text = each("", "57", "2:15", "1:60:00", "1:00:60", "1:2:3", ":00:00", "999999999:00:00")
  expect read_place(:seconds, text) is none
}

expect key(" Large-Print ") == key("large  print")
expect chapter_label("Ch.  Part Two") == "Part Two"
expect chapter_label("paperback 3") is none

test "a time that's printed reads back the same" (place: Place) {
  expect read_place(:seconds, place_text(:seconds, place)) == place
}
