// The command itself, which reads the arguments and the files, and prints the result.
import cli
import io
import system
import ./book { Book, Reader }
import ./chapter_table
import ./guide { Guide }
import ./handout
import ./lookup
import ./progress
import ./roster { Member }

// Trims a book discussion guide to what a reader has reached.
type Command =
  | show(guide: cli.File, chapters: cli.File, Show)  // print the guide as far as it's safe
  // for librarians: look for mistakes and unclosed marks
  | check(guide: cli.File, chapters: cli.File)
  // print one handout that's safe for every reader on a roster
  | meet(guide: cli.File, chapters: cli.File, roster: cli.File)
  // for librarians: list how far each reader on a roster has got
  | progress(chapters: cli.File, roster: cli.File)

data Show {
  edition: Text,  // your edition, as the chapter table names it
  at: Text,       // where you are: a page (57), a time (1:02:03), a chapter ("ch 4") or end
  since: Text?,   // where you were last time, to tag what's new or changed in the contents
}

Command is cli.Cli

Show is cli.Cli {
  edition as "-e --edition NAME", at as "-a --at POSITION", since as "--since POSITION"
}

type Failure { exit_code: u8, message: Text }

const mistake_in_file: u8 = 1
const bad_argument: u8 = 2
const lost_output: u8 = 3

fn read_text(file: cli.File) -> Text {
  io.read_text(file.path()) catch e {
    fail Failure { exit_code: bad_argument, message: e.unquoted() }
  }
}

fn mistake_at(file: cli.File, line: Int, message: Str) -> Failure {
  Failure { exit_code: mistake_in_file, message: "{file.text()}:{line}: {message}" }
}

fn read_book(file: cli.File) -> Book {
  text = read_text(file)
  chapter_table.read(text) catch mistake {
    fail mistake_at(file, mistake.line, mistake.problem.message)
  }
}

fn read_guide(novel: Book, file: cli.File) -> Guide {
  text = read_text(file)
  guide.read(novel, text) catch mistake { fail mistake_at(file, mistake.line, mistake.message()) }
}

fn read_roster(novel: Book, file: cli.File) -> List<Member> {
  text = read_text(file)
  roster.read(novel, text) catch mistake { fail mistake_at(file, mistake.line, mistake.message()) }
}

fn find_reader(novel: Book, edition: Str, option: Str, position: Str) -> Reader {
  lookup.reader(novel, edition, position) catch problem {
    message = if problem is :unknown_edition {
      "--edition: {problem.message}. It has: {novel.editions.map(each => each.name).join(", ")}"
    } else {
      "{option}: {problem.message}"
    }

    fail Failure { exit_code: bad_argument, message }
  }
}

// Only `check` mentions unclosed marks, since to a reader the note would be a trace of a spoiler.
fn check_report(whole: Guide, file: cli.File) -> Text {
  var report = ""
  for unclosed in whole.unclosed_marks() {
    end = if unclosed.ended_on_line is some(line) {
      "the heading on line {line}"
    } else {
      "the end"
    }

    report.add("{file.text()}:{unclosed.line}: this mark isn't closed, so it reaches to {end}\n")
  }

  report + "No mistakes found.\n"
}

fn run(command: Command) {
  // Nothing is printed unless all of the command's files were read without a mistake.
  claim before io.with_stdout {
    chapter_table.read returned _
      and (command is :progress(_, _) or guide.read returned _)
      and (command is :show(_, _, _) | :check(_, _) or roster.read returned _)
  }

  claim never uses Stdout except [io.with_stdout]

  // A reader gets their handout and nothing else.
  claim if succeeds and command is :show(_, _, show) {
    any lookup.reader(_, edition, at) returned reader {
      edition == show.edition
        and at == show.at
        and any handout.write(_, written_for, _, since) returned text {
          written_for == reader and io.printed() == text.bytes and match show.since {
            none => since is none
            some(position) => any lookup.reader(_, same_edition, given) returned earlier {
              same_edition == show.edition and given == position and since == earlier
            }
          }
        }
    }
  }

  // That handout is made from the two files that they named, just as those were read.
  claim before handout.write(novel, _, whole, _) {
    command is :show(guide_file, table_file, _)
      and (any io.read_text(path, _) returned text {
        path == table_file.path()
          and any chapter_table.read(given) returned made { given == text and made == novel }
      })
      and any io.read_text(path, _) returned text {
        path == guide_file.path() and any guide.read(of, given) returned made {
          of == novel and given == text and made == whole
        }
      }
  }

  // The same goes for a meeting, whose handout is for everyone on the roster.
  claim if succeeds and command is :meet(_, _, _) {
    any handout.write_for_meeting returned text { io.printed() == text.bytes }
  }

  claim before handout.write_for_meeting(novel, readers, whole) {
    command is :meet(guide_file, table_file, roster_file)
      and (any io.read_text(path, _) returned text {
        path == table_file.path()
          and any chapter_table.read(given) returned made { given == text and made == novel }
      })
      and (any io.read_text(path, _) returned text {
        path == guide_file.path() and any guide.read(of, given) returned made {
          of == novel and given == text and made == whole
        }
      })
      and any io.read_text(path, _) returned text {
        path == roster_file.path() and any roster.read(of, given) returned members {
          of == novel and given == text and readers == members.map(member => member.reader())
        }
      }
  }

  output = match command {
    :show(guide_file, table_file, show) => {
      novel = read_book(table_file)
      reader = find_reader(novel, show.edition, "--at", show.at)
      since = show.since.map(position => find_reader(novel, show.edition, "--since", position))
      handout.write(novel, reader, read_guide(novel, guide_file), since)
    }
    :check(guide_file, table_file) =>
      check_report(read_guide(read_book(table_file), guide_file), guide_file)
    :meet(guide_file, table_file, roster_file) => {
      novel = read_book(table_file)
      readers = read_roster(novel, roster_file).map(member => member.reader())
      handout.write_for_meeting(novel, readers, read_guide(novel, guide_file))
    }
    :progress(table_file, roster_file) => {
      novel = read_book(table_file)
      progress.report(novel, read_roster(novel, roster_file))
    }
  }

  io.with_stdout(add => add(output)) catch e {
    fail Failure { exit_code: lost_output, message: "the output is incomplete: {e.text()}" }
  }
}

fn main() -> u8 {
  command = cli.read<Command>("sofar") catch e { return cli.report(e) }
  run(command) catch failure {
    return io.report(failure.exit_code, "sofar: {system.unquoted_line(failure.message)}")
  }

  0
}
