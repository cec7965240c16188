import ./book { Position }
import ./lookup
import ./roster
import ./samples { audio, large_print, paperback, sample_book }
import ./tables { Pick, Seats, Table, roster_of }

fn at(edition: Size, position: Position) -> Reader { Reader { edition, position } }

fn have_passed(readers: [Reader], point: Point) -> Bool {
  sample_book().has_passed(common_reader(sample_book(), readers), point)
}

test "a page is passed once everyone is past it in that edition, or has finished its chapter" {
  readers = [at(paperback, :place(20)), at(audio, :place(3600)), at(paperback, :place(16))]
  expect have_passed(readers, :place(paperback, 15))
  expect not have_passed(readers, :place(paperback, 16))
}

test "readers of two editions have nothing in common in the chapter that they're both in" {
  readers = [at(paperback, :place(30)), each(at(audio, :place(3599)), at(paperback, :chapter(1)))]
  expect have_passed(readers, :chapter(0))
  expect not have_passed(readers, each(Point.place(paperback, 11), Point.place(audio, 1200)))
}

test "each edition is listed once, in the table's order" {
  readers = [at(audio, :end), at(large_print, :chapter(0)), at(audio, :place(40))]
  expect editions(sample_book(), readers) == [large_print, audio]
}

test "in any table, a group has passed just the points that each of them has" (
  chart: Table,
  seats: Seats,
  picks: [Pick; 5],
) {
  novel = chart.book()
  stops = chart.seated(seats)
  common = common_reader(novel, roster.read(novel, roster_of(stops)).map(member => member.reader()))
  for pick in picks {
    expect novel.has_passed(common, lookup.point(novel, chart.point(pick)))
      == stops.all(stop => chart.has_passed(stop, pick))
  }
}
