// The book that most tests use.
import ./book { Book, Edition, Start }

pub const paperback = 0
pub const large_print = 1
pub const audio = 2

// In large print, chapter 3 starts partway down page 50.
pub fn sample_book() -> Book {
  Book {
    chapters: ["1", "2", "3", "Epilogue"],
    editions: [
      Edition { name: "paperback", unit: :pages, starts: tops([1, 11, 31, 61]), last: 70 },
      Edition {
        name: "large print",
        unit: :pages,
        starts: tops([5, 21]) + [Start { place: 50, is_partway: true }] + tops([101]),
        last: 120,
      },
      Edition { name: "audio", unit: :seconds, starts: tops([30, 1200, 3600, 7200]), last: 8400 },
    ],
  }
}

fn tops(places: [book.Place]) -> List<Start> { places.map(place => Start { place }) }

pub const sample_table = """
  chapter,paperback,large print,audio
  1,1,5,0:00:30
  2,11,21,0:20:00
  3,31,50+,1:00:00
  Epilogue,61,101,2:00:00
  end,70,120,2:20:00
  """

// The table in the owner's examples.
pub const short_table = """
  chapter,paperback,audio
  1,1,0:00:00
  2,11,0:20:00
  3,31,1:00:00
  4,51,1:40:00
  end,70,2:20:00
  """

// The table in the owner's examples of meetings.
pub const group_table = """
  chapter,paperback,Large Print,audio
  1,1,1,0:00:00
  2,11,21,0:20:00
  3,31,61+,1:00:00
  4,51,101,1:40:00
  end,70,140,2:20:00
  """
