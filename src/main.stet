// tearup BOOK FIRMS
//
// Progress goes to standard error, and the closing report to standard output.
import cli
import io
import sockets
import system
import ./book
import ./firms { Firms }
import ./negotiation { Negotiation, Tries }
import ./registry { Registry }
import ./report
import ./session
import ./sheet
import ./simulated_firms

// Tears up contracts that offset one another around loops of firms.
data Options {
  book: cli.File,        // the contracts, as CSV
  firms: cli.File,       // how each simulated firm answers, as CSV
  wait: Wait = 5s,       // how long a firm has to answer
  tries: Tries = 5,      // set a contract aside once its own firms have held up N proposals
  remaining: cli.File?,  // write the book as it stands at the end to this file
  quiet: Bool,           // don't print progress
}

type Wait = Duration where it > 0s, "must be longer than 0s"

Options is cli.Cli {
  book as "BOOK", firms as "FIRMS", remaining as "--remaining FILE", quiet as "-q --quiet"
}

type Failure = bad_input(Text) | lost_request | lost_output(List<Text>)

// Returns the file's text, and what it means.
fn load<T: Owned>(file: cli.File, parse: fn(Str) -> T fails sheet.Mistake) -> (Text, T) {
  text = io.read_text(file.path()) catch e { fail Failure.bad_input("{e.unquoted()}") }
  parsed = parse(text) catch e {
    fail Failure.bad_input("{file.path()}: line {e.line}: {e.message}")
  }

  (text, parsed)
}

fn refuse_overwriting(option: Str, output: Path, role: Str, other: Path) {
  is_same = io.is_same_file(output, other) catch e {
    // Nothing can be written at such a path, and trying to will say so.
    if e.reason is :denied | :invalid | :not_folder { return }
    fail Failure.bad_input(e.unquoted())
  }

  if is_same { fail Failure.bad_input("{output}: {option} names {role}") }
}

fn check_outputs(options: Options) {
  if options.remaining is some(file) {
    refuse_overwriting("--remaining", file.path(), "the book", options.book.path())
    refuse_overwriting("--remaining", file.path(), "the script", options.firms.path())
  }
}

fn run(options: Options) {
  // What's printed is the report, which is made after the session, for the book that was read.
  claim before io.write_stdout(output) {
    last report.summary returned text and output.ends_with(text.bytes)
  }

  claim before report.summary(reported) {
    last book.parse returned parsed and reported.desk.registry.contracts == parsed
  }

  claim after report.summary(_) returned _ { session.run never called }
  claim if succeeds { io.write_stdout returned _ }

  // A run that stopped early never passes for a whole one.
  claim if session.run returned :lost_request { fails }
  claim before io.write_stdout(output) {
    session.run returned :finished
      or (last report.interruption returned warning and output.starts_with(warning.bytes))
  }

  check_outputs(options)
  (book_text, contracts) = load(options.book, text => book.parse(text))
  (_, script) = load(options.firms, text => simulated_firms.parse(text, contracts))
  var talks = Negotiation.new(Registry.new(contracts), options.tries)
  with Firms = take script {
    // If the negotiation stops early, the user still needs to know what has been submitted.
    (ending, signal) = sockets.until_signal([:int, :term, :hup], 1m, () => {
      session.run(edit talks, options.wait, event => {
        if not options.quiet { io.print_error(report.progress_line(contracts, event)) }
      })
    })

    var losses = List<Text>()
    if options.remaining is some(file) {
      io.save(file.path(), book.remaining(book_text, talks.desk.registry.left)) catch e {
        losses.push("the remaining book couldn't be saved: {e.unquoted()}")
      }
    }

    warning = if ending is :finished { "" } else { report.interruption(talks) }
    io.write_stdout(warning + report.summary(talks)) catch e {
      losses.push("the report is incomplete: {e.text()}")
    }

    if not losses.is_empty() { fail Failure.lost_output(losses) }
    if signal is some(received) { Signals.exit_with_signal(received) }
    if ending is :lost_request { fail Failure.lost_request }
  }
}

fn report_error(exit_code: u8, message: Str) -> u8 {
  io.report(exit_code, "tearup: {system.unquoted_line(message)}")
}

fn main() -> u8 {
  options = cli.read<Options>("tearup") catch e { return cli.report(e) }
  run(options) catch failure {
    return match failure {
      :lost_request => report_error(1, "a request was lost, as happens when memory runs out")
      :bad_input(message) => report_error(2, message)
      :lost_output(messages) => report_error(3, messages.join("; "))
    }
  }

  0
}
