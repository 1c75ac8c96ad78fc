import system { FakeDisk }
import ./firms { Firms }
import ./helpers { Trade, book_from, book_of, script_of }
import ./simulated_firms

with Fs, Disk, FileInfo, FileControl = FakeDisk.new()

// Counts the loops that have been shown as agreed.
shared port Screen = Tally { note, count }

type Tally { agreed: Int = 0 }

fn Tally.note(edit self) { @agreed += 1 }

fn Tally.count(self) -> Int { @agreed }

with Screen = Tally {}

// Three loops are agreed each second, for three seconds.
const contracts = book_of("AB1 BA1 AC1 CA1 AD1 DA1 ".repeat(3))

const script = script_of("A,,consent,,1m\nB,,consent,1s,1m\nC,,consent,2s,1m\nD,,consent,3s,1m")

fn open_record() -> Recorder { Recorder.open("record.csv", contracts) }

fn loops_in_file() -> Int {
  record.parse(Fs.files.get("record.csv") else [], contracts).record.loops
}

// Returns how many loops the firms agreed to, and how the session ended.
fn Recorder.negotiate(edit self) -> (Int, Ending) {
  var talks = Negotiation.new(@record.registry, 5)
  before = @record.registry.left.sum()
  ending = with Firms = simulated_firms.parse(script, contracts) {
    @run_session(edit talks, 5s, event => if event is :closed(_) { Screen.note() })
  }

  ((before - talks.desk.registry.left.sum()) / 2, ending)
}

test "what was agreed before a cancel is saved, and the next run goes on from there" {
  first = {
    var recorder = open_record()
    tasks.limit_waits(1s + 1ms * each(0..40), () => recorder.negotiate()).0
  }

  expect first <= 3 and loops_in_file() == first and Screen.count() == first

  var recorder = open_record()
  expect recorder.negotiate() == (9 - first, :finished) and recorder.unsaved == 0
  expect recorder.record.loops == 9 and recorder.record.new_loops == 9 - first
  expect recorder.record.registry.left.sum() == 0 and loops_in_file() == 9 and Screen.count() == 9
}

test "a record has one recorder at a time" {
  _first = open_record()
  expect open_record() fails io.Error { reason: :busy, .. }
}

test "a full disk stops the session, and leaves whole loops" {
  (room, most_agreed) = each((0, 0), (20, 0), (44, 3), (100, 3), (300, 6), (600, 9))
  Fs.free_bytes = room
  var recorder = open_record()
  (agreed, ending) = recorder.negotiate()
  expect recorder.failure?.reason == :full and ending is :canceled and agreed <= most_agreed
  expect recorder.record.loops + recorder.unsaved == agreed
  expect loops_in_file() == recorder.record.loops and Screen.count() == recorder.record.loops
  if room < 44 { expect Firms.ask never called }
}

test "the recorder matches the file if a change fails, and even if undoing it does" {
  var recorder = open_record()
  Fs.failing_changes = [each(0..6)] + List.filled(each(0..4), 0)
  (agreed, ending) = recorder.negotiate()
  expect recorder.failure is not none and ending is :canceled
  expect recorder.record.loops + recorder.unsaved == agreed
  expect loops_in_file() == recorder.record.loops and Screen.count() <= recorder.record.loops
}

test "a power cut at any point loses no loop that was shown" {
  Disk.power_loss_after = each(0..14)
  _ = {
    var recorder = open_record()
    recorder.negotiate().0
  } catch io.Error(_) {
    0
  }

  Disk.restart(each(0..10))
  expect Screen.count() <= open_record().record.loops
}

test "whatever loops are found, the next run reads back just what was agreed" (
  trades: [Trade; 16],
  refused: u8,
) {
  drawn = book_from(trades)
  if drawn.is_empty() { return }
  var left = drawn.map(contract => Int(contract.units))
  for refusal in ["*,c{Int(refused) % drawn.size},refuse,1s,\n", "", ""] {
    var recorder = Recorder.open("record.csv", drawn)
    expect recorder.record.registry.left == left and recorder.fragment_line is none

    var talks = Negotiation.new(recorder.record.registry, 2)
    answers = script_of("{refusal}*,,consent,,1m")
    with Firms = simulated_firms.parse(answers, drawn) {
      expect recorder.run_session(edit talks, 5s, _ => {}) is :finished
    }

    left = talks.desk.registry.left
    expect recorder.record.registry.left == left
  }
}
