// These tests run the real main on a simulated machine.
import server/scenarios { CommandResult, run_command, write_file }

fn with_tool(scene: fn()) { scenarios.run(main, autostart: false, scene) }

test "the book is read" with scenarios {
  with_tool(() => {
    write_file("book.csv", "id,seller,buyer,units,terms\nc1,A,B,5,oil\n")
    expect run_command("book.csv") == CommandResult { stdout: "1 contract\n" }
  })
}

test "a bad book is refused, with its name and line" with scenarios {
  with_tool(() => {
    expect run_command("book.csv")
      == CommandResult { exit_code: 2, stderr: "tearup: book.csv: no such file or folder\n" }

    write_file("book.csv", "id,seller,buyer,units,terms\nc1,A,B,5,\n")
    expect run_command("book.csv") == CommandResult {
      exit_code: 2,
      stderr: "tearup: book.csv: line 2: the contract has no terms\n",
    }
  })
}
