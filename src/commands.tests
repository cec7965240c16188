// Helpers for the tests that run the real main on a simulated machine.
import server/scenarios { CommandResult, run_command, write_file }
import ./main
import ./samples { group_table, short_table }

pub fn with_files(source: Str, csv: Str, scene: fn()) {
  files = [("guide.md", source), ("book.csv", csv)]
  scenarios.run(main.main, autostart: false, files: files.map(x => (x.0, x.1.bytes)), scene)
}

pub fn run_with_roster(command: Str, source: Str, csv: Str, rows: Str) -> CommandResult {
  var outcome = CommandResult {}
  with_files(source, csv, () => {
    write_file("roster.csv", rows)
    outcome = run_command("{command} book.csv roster.csv")
  })

  outcome
}

pub fn show(source: Str, options: Str, csv: Str = group_table) -> CommandResult {
  var outcome = CommandResult {}
  with_files(source, csv, () => { outcome = run_command("show guide.md book.csv {options}") })

  outcome
}

pub fn expect_shown(source: Str, options: Str, stdout: Str) {
  expect show(source, options, short_table) == CommandResult { stdout }
}

// Runs each command that reads the guide, with `show` at each of these positions.
pub fn run_on_guide(positions: [Str]) -> List<CommandResult> {
  write_file("roster.csv", "name,edition,at\nAnn,paperback,end\n")
  [run_command("check guide.md book.csv"), run_command("meet guide.md book.csv roster.csv")]
    + positions.map(at => run_command("show guide.md book.csv --edition paperback --at {at}"))
}

pub fn expect_mistake_on(line: Int, source: Str) {
  with_files(source, short_table, () => {
    for outcome in run_on_guide(["1", "5", "15", "end"]) {
      expect outcome.exit_code == 1 and outcome.stdout == ""
      expect outcome.stderr.starts_with("sofar: guide.md:{line}: ")
    }
  })
}

pub fn refusal(exit_code: u8, message: Str) -> CommandResult {
  CommandResult { exit_code, stderr: "sofar: {message}\n" }
}
