// The example in README.md.
import server/scenarios { run_command, write_file }
import ./machine { with_tool }

const readme: Str = embed "../../README.md"
const book: Str = embed "../../demo/small/book.csv"
const script: Str = embed "../../demo/small/firms.csv"

// Whether README.md has this text as a whole indented block.
fn is_shown(text: Str) -> Bool {
  block = text.lines().map(line => if line.is_empty() { "" } else { "    {line}" }).join("\n")
  readme.cut_text(":\n\n{block}\n\n").1 is some(rest) and not rest.starts_with(" ")
}

test "the example runs as it's shown" with scenarios {
  with_tool(() => {
    write_file("book.csv", book)
    write_file("firms.csv", script)
    result = run_command("book.csv firms.csv")
    expect result.exit_code == 0
    for text in [book, script, result.stderr, result.stdout] { expect is_shown(text) }
  })
}
