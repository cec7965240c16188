import server/scenarios { CommandResult }
import ./commands { refusal, run_with_roster }
import ./samples { group_table }
import ./tables { Seats, Table, chapter_name, edition_names, roster_of }

fn progress_of(rows: Str, csv: Str = group_table) -> CommandResult {
  run_with_roster("progress", "", csv, "name,edition,at\n{rows}")
}

test "lists those who are furthest behind first, and keeps ties in order" with scenarios {
  rows = """
    Ann,paperback,end
    Fay,paperback,50
    Bo,large print,62
    Ed,large print,61
    Cy,paperback,10
    Dee,audio,
    Gus,audio,2:20:00

    """
  expect progress_of(rows) == CommandResult {
    stdout: """
      Dee (audio): no position given
      Cy (paperback): no chapter finished
      Ed (Large Print): finished chapter 1
      Fay (paperback): finished chapter 2
      Bo (Large Print): finished chapter 2
      Gus (audio): finished chapter 3
      Ann (paperback): finished the book

      """,
  }
}

test "a name can't send commands to the terminal, or take two lines" with scenarios {
  expect progress_of("\"Zoë\u{1b}[2J\nLee\",audio,")
    == CommandResult { stdout: "Zoë\u{fffd}[2J Lee (audio): no position given\n" }
}

test "a mistake stops the list, and its message quotes no cell" with scenarios {
  expect progress_of("Ann,audio,end\nBo,audio,ch Edda confesses")
    == refusal(1, "roster.csv:3: the table has no such chapter")

  expect progress_of("Ann,audio,end", "chapter,audio\n1,0:00:00")
    == refusal(1, "book.csv:2: expected rows of chapters, and then a last row labeled end")
}

test "in any table, the list matches the model's" (chart: Table, seats: Seats) {
  stops = chart.seated(seats)
  var silent = "", by_chapters: List<Text> = List.filled(chart.chapter_count() + 1, "")
  for at, stop in stops {
    who = "reader{at} ({edition_names[stop.edition]})"
    if stop.written == "" {
      silent += "{who}: no position given\n"
    } else if stop.written == "end" {
      by_chapters[stop.chapters_read] += "{who}: finished the book\n"
    } else if stop.chapters_read == 0 {
      by_chapters[0] += "{who}: no chapter finished\n"
    } else {
      by_chapters[stop.chapters_read] += "{who}: finished {chapter_name(stop.chapters_read - 1)}\n"
    }
  }

  novel = chart.book()
  expect report(novel, roster.read(novel, roster_of(stops))) == silent + by_chapters.join("")
}
