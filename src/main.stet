// tearup BOOK FIRMS
//
// Progress goes to standard error, and the closing report to standard output.
import cli
import io
import sockets
import system
import ./book
import ./firms { Firms }
import ./negotiation { Negotiation, Tries }
import ./report
import ./session
import ./sheet
import ./simulated_firms

// Tears up contracts that offset one another around loops of firms.
data Options {
  book: cli.File,    // the contracts, as CSV
  firms: cli.File,   // how each simulated firm answers, as CSV
  wait: Wait = 5s,   // how long a firm has to answer
  tries: Tries = 5,  // set a contract aside once its own firms have held up N proposals
  quiet: Bool,       // don't print progress
}

type Wait = Duration where it > 0s, "must be longer than 0s"

Options is cli.Cli { book as "BOOK", firms as "FIRMS", quiet as "-q --quiet" }

type Failure = bad_input(Text) | lost_request | lost_output(Text)

fn load<T: Owned>(file: cli.File, parse: fn(Str) -> T fails sheet.Mistake) -> T {
  text = io.read_text(file.path()) catch e { fail Failure.bad_input("{e.unquoted()}") }
  parse(text) catch e {
    fail Failure.bad_input("{file.path()}: line {e.line}: {e.message}")
  }
}

fn run(options: Options) {
  // What's printed is the report, which is made after the session, for the book that was read.
  claim before io.write_stdout(output) {
    last report.summary returned text and output.ends_with(text.bytes)
  }

  claim before report.summary(reported) {
    last book.parse returned parsed and reported.desk.registry.contracts == parsed
  }

  claim after report.summary(_) returned _ { session.run never called }
  claim if succeeds { io.write_stdout returned _ }

  // A run that stopped early never passes for a whole one.
  claim if session.run returned :lost_request { fails }
  claim before io.write_stdout(output) {
    session.run returned :finished
      or (last report.interruption returned warning and output.starts_with(warning.bytes))
  }

  contracts = load(options.book, text => book.parse(text))
  script = load(options.firms, text => simulated_firms.parse(text, contracts))
  var talks = Negotiation.new(contracts, options.tries)
  with Firms = take script {
    // If the negotiation stops early, the user still needs to know what has been submitted.
    (ending, signal) = sockets.until_signal([:int, :term, :hup], 1m, () => {
      session.run(edit talks, options.wait, event => {
        if not options.quiet { io.print_error(report.progress_line(contracts, event)) }
      })
    })

    warning = if ending is :finished { "" } else { report.interruption(talks) }
    io.write_stdout(warning + report.summary(talks)) catch e {
      fail Failure.lost_output("the report is incomplete: {e.text()}")
    }

    if signal is some(received) { Signals.exit_with_signal(received) }
    if ending is :lost_request { fail Failure.lost_request }
  }
}

fn report_error(exit_code: u8, message: Str) -> u8 {
  io.report(exit_code, "tearup: {system.unquoted_line(message)}")
}

fn main() -> u8 {
  options = cli.read<Options>("tearup") catch e { return cli.report(e) }
  run(options) catch failure {
    return match failure {
      :lost_request => report_error(1, "a request was lost, as happens when memory runs out")
      :bad_input(message) => report_error(2, message)
      :lost_output(message) => report_error(3, message)
    }
  }

  0
}
