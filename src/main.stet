// tearup BOOK FIRMS
//
// Progress goes to standard error, and the closing report to standard output.
import cli
import io
import sockets
import system
import tasks
import unix
import ./book { Contract }
import ./clashes
import ./firms { Firms }
import ./negotiation { Negotiation }
import ./record { Record }
import ./recorder { Harm, Recorder }
import ./registry { Registry }
import ./remaining_file
import ./report
import ./session { Ending, Event }
import ./sheet
import ./simulated_firms { SimulatedFirms }
import ./try_account { Tries }

// Tears up contracts that offset one another around loops of firms.
data Options {
  book: cli.File,        // the contracts, as CSV
  firms: cli.File,       // how each simulated firm answers, as CSV
  wait: Wait = 5s,       // how long a firm has to answer
  tries: Tries = 5,      // set a contract aside once its own firms have held up N proposals
  record: cli.File?,     // keep every submitted loop in this file, and carry on from it
  remaining: cli.File?,  // write the book as it stands at the end to this file
  quiet: Bool,           // don't print progress
}

type Wait = Duration where it > 0s, "must be longer than 0s"

Options is cli.Cli {
  book as "BOOK",
  firms as "FIRMS",
  record as "--record FILE",
  remaining as "--remaining FILE",
  quiet as "-q --quiet"
}

const stop_signals: List<unix.SignalKind> = [:int, :term, :hup]

type Failure = bad_input(Text) | broke_down | lost_output(List<Text>)

type Inputs {
  book_text: Text,
  contracts: List<Contract>,
  script: SimulatedFirms,
  recorder: Recorder?,
}

// What a run needs until its end. The book isn't kept in here, as the report needs its memory.
type Job {
  talks: Negotiation,
  recorder: Recorder?,
  losses: List<Text> = [],  // What couldn't be written. None of that stops the rest.
}

fn run(options: Options) {
  // What's printed is the report, which is made after the session, for the book that was read.
  claim before io.write_stdout(output) {
    last report.summary returned text and output.ends_with(text.bytes)
  }

  claim before report.summary(reported, record) {
    last book.parse returned parsed
      and reported.desk.registry.contracts == parsed
      and report.official(reported, record).contracts == parsed
      and (record is none) == (options.record is none)
  }

  // The remaining book is made from the same units as the report.
  claim before report.summary(reported, record) {
    options.remaining is none
      or (last book.remaining(_, left) returned _
        and left == report.official(reported, record).left)
  }

  claim after report.summary(_) returned _ { session.run never called }
  claim if succeeds { io.write_stdout returned _ }

  // A run that stopped early never passes for a whole one.
  claim if session.run returned :broke_down { fails }
  claim before io.write_stdout(output) {
    session.run returned :finished
      or (last report.interruption returned warning and output.starts_with(warning.bytes))
  }

  // Nor does one whose record wasn't found intact, once all else had been written.
  claim if succeeds and options.record is not none { last Recorder.check_intact returned _ }
  claim after Recorder.check_intact returned _ {
    io.write_stdout never called and remaining_file.save never called
  }

  // Bad input is refused before anyone is asked, and with no report or remaining book.
  claim if fails :bad_input(_) {
    session.run never called
      and io.write_stdout never called
      and io.save never called
      and io.update never called
  }

  Inputs { book_text, contracts, script, recorder } = open_inputs(options)
  var job = Job.new(contracts, recorder, options.tries)

  // If the negotiation stops early, the user still needs to know what has been submitted.
  (ending, signal) = with Firms = take script { job.negotiate(options, contracts) }
  late_signal = if options.remaining is some(file) {
    job.save_remaining(file.path(), book_text)
  } else {
    none
  }

  job.print_report(ending)

  // This comes last, since the record can be harmed for as long as the run goes on.
  job.check_record()

  if not job.losses.is_empty() { fail Failure.lost_output(job.losses) }
  if (signal else late_signal) is some(received) { Signals.exit_with_signal(received) }
  if ending is :broke_down { fail Failure.broke_down }
}

// Reads the files, or refuses them.
fn open_inputs(options: Options) -> Inputs {
  paths = clashes.Paths {
    book: options.book.path(),
    script: options.firms.path(),
    record: options.record?.path(),
    remaining: options.remaining?.path(),
  }

  clashes.check(paths) catch e { fail Failure.bad_input(e.message) }
  (book_text, contracts) = load(paths.book, text => book.parse(text))
  (_, script) = load(paths.script, text => simulated_firms.parse(text, contracts))

  // This may create or mend the file, so it comes after every check that can do without it.
  recorder = if paths.record is some(path) { open_record(path, contracts) } else { none }
  if recorder?.is_new == true {
    clashes.check_new_record(paths) catch e { fail Failure.bad_input(e.message) }
  }

  Inputs { book_text, contracts, script, recorder }
}

fn mistake_in(path: Path, mistake: sheet.Mistake) -> Failure {
  :bad_input("{path}: line {mistake.line}: {mistake.message}")
}

// Returns the file's text, and what it means.
fn load<T: Owned>(path: Path, parse: fn(Str) -> T fails sheet.Mistake) -> (Text, T) {
  text = io.read_text(path) catch e { fail Failure.bad_input(e.unquoted()) }
  parsed = parse(text) catch e { fail mistake_in(path, e) }
  (text, parsed)
}

fn open_record(path: Path, contracts: [Contract]) -> Recorder {
  recorder = Recorder.open(path, contracts) catch e {
    fail match e {
      sheet.Mistake(mistake) => mistake_in(path, mistake)
      io.Error { reason: :busy, .. } => Failure.bad_input("{path}: another run is using it")
      io.Error(error) => Failure.bad_input(error.unquoted())
    }
  }

  if recorder.fragment_line is some(line) {
    io.print_error(
      "tearup: {path}: line {line}: dropping an incomplete loop, which was never submitted"
    )
  }

  recorder
}

fn Job.new(contracts: [Contract], take recorder: Recorder?, tries: Tries) -> Job {
  registry = if recorder is some(present) {
    present.record.registry
  } else {
    Registry.new(contracts)
  }

  Job { talks: Negotiation.new(registry, tries), recorder }
}

// Returns how the session ended, and the signal that stopped it, if any.
fn Job.negotiate(edit self, options: Options, contracts: [Contract]) -> (Ending, unix.SignalKind?) {
  (ending, signal) = sockets.until_signal(stop_signals, 1m, () => {
    if edit @recorder is some(recorder) {
      recorder.run_session(edit @talks, options.wait, event => show(options, contracts, event))
    } else {
      session.run(edit @talks, options.wait, event => show(options, contracts, event))
    }
  })

  if @recorder?.failure is some(e) {
    @losses.push("the record couldn't be written: {e.unquoted()}")
  }

  (ending, signal)
}

fn show(options: Options, contracts: [Contract], event: Event) {
  if not options.quiet { io.print_error(report.progress_line(contracts, event)) }
}

fn Job.record(self) -> read Record? { @recorder?.record }

// Returns any signal that came meanwhile. It has to wait, or this and the report would be lost.
fn Job.save_remaining(edit self, path: Path, book_text: Str) -> unix.SignalKind? {
  (_, signal) = sockets.until_signal(stop_signals, 1m, () => {
    left = report.official(@talks, @record()).left
    tasks.uncanceled(
      forever,
      () => remaining_file.save(path, book.remaining(book_text, left)),
    ) catch e {
      reason = match e {
        remaining_file.IsRecord(_) => "{path}: it has become a record"
        io.Error(error) => error.unquoted()
      }

      @losses.push("the remaining book couldn't be saved: {reason}")
    }
  })

  signal
}

fn Job.print_report(edit self, ending: Ending) {
  unsaved = @recorder?.unsaved else 0
  warning = if ending is :finished { "" } else { report.interruption(@talks, unsaved) }
  io.write_stdout(warning + report.summary(@talks, @record())) catch e {
    @losses.push("the report is incomplete: {e.text()}")
  }
}

fn Job.check_record(edit self) {
  recorder = @recorder else return
  if recorder.failure is not none { return }

  recorder.check_intact() catch e {
    reason = match e {
      Harm(harm) => "{recorder.path}: {harm.message}"
      io.Error(error) => error.unquoted()
    }

    @losses.push("the record may have lost loops: {reason}")
  }
}

fn report_error(exit_code: u8, message: Str) -> u8 {
  io.report(exit_code, "tearup: {system.unquoted_line(message)}")
}

fn main() -> u8 {
  options = cli.read<Options>("tearup") catch e { return cli.report(e) }
  run(options) catch failure {
    return match failure {
      :broke_down => report_error(1, "a request was lost, as happens when memory runs out")
      :bad_input(message) => report_error(2, message)
      :lost_output(messages) => report_error(3, messages.join("; "))
    }
  }

  0
}
