// tearup BOOK
import cli
import io
import system
import ./book
import ./sheet

// Tears up contracts that offset one another around loops of firms.
data Options {
  book: cli.File,  // the contracts, as CSV
}

Options is cli.Cli { book as "BOOK" }

type Failure = bad_input(Text) | lost_output(Text)

fn load<T: Owned>(file: cli.File, parse: fn(Str) -> T fails sheet.Mistake) -> T {
  text = io.read_text(file.path()) catch e { fail Failure.bad_input("{e.unquoted()}") }
  parse(text) catch e {
    fail Failure.bad_input("{file.path()}: line {e.line}: {e.message}")
  }
}

fn run(options: Options) {
  contracts = load(options.book, text => book.parse(text))
  io.write_stdout("{contracts.size.with_noun("contract", "contracts")}\n") catch e {
    fail Failure.lost_output("the report is incomplete: {e.text()}")
  }
}

fn report_error(exit_code: u8, message: Str) -> u8 {
  io.report(exit_code, "tearup: {system.unquoted_line(message)}")
}

fn main() -> u8 {
  options = cli.read<Options>("tearup") catch e { return cli.report(e) }
  run(options) catch failure {
    return match failure {
      :bad_input(message) => report_error(2, message)
      :lost_output(message) => report_error(3, message)
    }
  }

  0
}
