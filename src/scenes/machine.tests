// Runs the real main on a simulated machine, for main.tests and the scenes in this folder.
import server/scenarios { CommandResult, main_host, run_command, write_file }
import ../helpers { script_of }
import ../main

// The machine begins with no book or script.
pub fn with_tool(scene: fn()) { scenarios.run(main.main, autostart: false, scene) }

// Everyone consents in firms.csv, and the scene writes its own book.
pub fn with_willing_firms(scene: fn()) {
  with_tool(() => {
    write_script("*,,consent,10ms,1m\n")
    scene()
  })
}

pub fn write_book(rows: Str) {
  write_file("book.csv", "id,seller,buyer,units,product\n{rows}")
}

pub fn write_script(rows: Str, path: Str = "firms.csv") { write_file(path, script_of(rows)) }

// Returns the report of a run that has to succeed.
pub fn report_on(rows: Str, options: Str = "") -> Text {
  write_book(rows)
  result = run_command("book.csv firms.csv {options}")
  expect result.exit_code == 0
  result.stdout
}

pub fn refusal(message: Str) -> CommandResult {
  CommandResult { exit_code: 2, stderr: "tearup: {message}\n" }
}

// The fake disk also keeps files that have been removed, under names that begin with a zero byte.
pub fn all_files() -> Map<Text, List<u8>> {
  var files = main_host().edit_disk(disk => copy disk.files)
  files.retain((name, _) => not name.starts_with("\u{0}"))
  files
}
