import ./samples { audio, large_print, paperback, sample_book }

fn described(reference: Reference, edition: Size) -> Text {
  describe(sample_book(), reference, [edition])
}

test "the reader's own pages are left as they are" {
  expect described(:places(paperback, 21, 21), paperback) == "p. 21"
  expect described(:places(paperback, 21, 35), paperback) == "pp. 21–35"
}

test "a chapter's start is exact, and any other place is an estimate" {
  expect described(:places(paperback, 11, 11), large_print) == "p. 21"
  expect described(:places(paperback, 21, 21), large_print) == "about p. 36"
  expect described(:places(paperback, 11, 21), audio) == "about 0:20:00–0:40:00"
  expect described(:places(large_print, 50, 50), paperback) == "about p. 31"
}

test "an estimate never runs into the next chapter or off the end" {
  expect described(:places(audio, 3599, 3599), paperback) == "about p. 30"
  expect described(:places(audio, 8400, 8400), paperback) == "about p. 70"
}

test "a range that fits on one page is that page" {
  expect described(:places(audio, 1210, 1220), paperback) == "about p. 11"
}

test "a chapter comes with its start" {
  expect described(:chapter(1), large_print) == "chapter 2 (p. 21)"
  expect described(:chapter(3), audio) == "Epilogue (2:00:00)"
}

test "in several editions, each place is named with its edition, and a chapter is named once" {
  expect describe(sample_book(), :places(paperback, 11, 12), [paperback, audio])
    == "pp. 11–12 in paperback / about 0:20:00–0:22:00 in audio"
  expect describe(sample_book(), :places(paperback, 11, 11), [large_print, audio])
    == "p. 21 in large print / 0:20:00 in audio"
  expect describe(sample_book(), :chapter(1), [paperback, large_print, audio])
    == "chapter 2 (p. 11 in paperback / p. 21 in large print / 0:20:00 in audio)"
}

test "a range never comes out backward" {
  editions = sample_book().editions
  from = editions[each(0..3)]
  to = editions[each(0..3)]
  for place in from.starts[0].place..from.last {
    expect translate(from, to, place) <= translate(from, to, place + 1)
  }
}
