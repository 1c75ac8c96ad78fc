// Keeps the record on disk during a run. It has a task of its own, so that replies are heard while
// the disk is busy, and the loops that are agreed meanwhile are saved together.
import crc
import file_details
import io
import queue
import tasks
import ./book { Contract }
import ./negotiation { Closed, Negotiation }
import ./proposal { Proposal }
import ./record { Draft, Record }
import ./session { Ending, Event }

pub type Recorder {
  pub readonly path: Path,
  checksum: u64,      // Of all that the file should hold.
  file: io.Appender,  // It holds the lock until it's dropped, or the program ends.
  pub readonly record: Record,
  pub readonly is_new: Bool,               // Whether the file was missing until it was opened.
  pub readonly fragment_line: Int?,        // Where a cut-off loop began, when it was opened.
  pub readonly failure: io.Error? = none,  // Nothing is written after this.
  pub readonly unsaved: Int = 0,           // How many agreed loops aren't in the record.
}

// If this fails, it hasn't changed the file. If the file can't be written, it sets `failure`.
pub fn Recorder.open(path: Path, contracts: [Contract]) -> Recorder {
  claim if succeeds { result.record.registry.contracts == contracts }
  claim if fails {
    io.Appender.cut_to never called and io.Appender.add never called
  }

  is_new = not io.exists(path)
  file = io.open_appender(path, wait: 0s)
  bytes = file.file.read_all()
  contents = record.parse(bytes, contracts)
  var recorder = Recorder {
    path,
    checksum: crc.crc64(crc.crc64(0, bytes[..contents.whole_size]), contents.missing),
    file,
    record: take contents.record,
    is_new,
    fragment_line: contents.fragment_line,
  }

  // Even a whole file is synced, since a run that was killed may not have synced its last loops.
  {
    if contents.whole_size < recorder.file.size { recorder.file.cut_to(contents.whole_size) }
    save(edit recorder.file, contents.missing)

    // That leaves out the file's name, if it was created through a link.
    io.sync_parent(file_details.resolve_link(path))
  } catch e {
    recorder.failure = e

    // Bytes whose sync failed read back, but a power cut would lose them and what the next run
    // adds. If they can't be cut off either, there's nothing more to try.
    recorder.file.cut_to(contents.whole_size) catch _ {}
  }

  recorder
}

pub table Harm | message: Str {
  removed      | "it was removed during the run"
  replaced     | "it was replaced during the run"
  changed      | "it was changed during the run"
}

// Fails unless the path still leads to this run's file, which holds just what was saved. Nothing
// stops another program from changing it, and a write notices only some changes that came before.
pub fn Recorder.check_intact(self) {
  var checksum: u64 = 0
  @file.file.read_with(piece => { checksum = crc.crc64(checksum, piece) })
  found = io.stat(@path) else fail Harm.removed
  if not found.is_same_file(@file.file.stat()) { fail Harm.replaced }
  if found.size != @file.size or checksum != @checksum { fail Harm.changed }
}

data Agreed { proposal: Proposal, at: Moment }

shared port Backlog = queue.Queue<Agreed> { handle }

fn backlog(take request: queue.Request<Agreed>) -> queue.Response<Agreed> {
  Backlog.handle(request)
}

// Like `session.run`, but an agreed loop isn't shown until it's on disk. If a write fails, the
// session is canceled.
pub fn Recorder.run_session(
  edit self,
  edit talks: Negotiation,
  wait: Duration,
  show: concurrent fn(Event),
) -> Ending {
  claim talks.desk.registry.contracts == old talks.desk.registry.contracts
  claim @record.registry.contracts == old @record.registry.contracts
  claim if result is :finished { @failure is none and session.run returned :finished }

  with Backlog = queue.Queue<Agreed>.new(Size.largest()) {
    (_, (ended, ending)) = tasks.race(
      // What was agreed before a Ctrl-C is still saved.
      () => tasks.uncanceled(forever, () => @save_backlog(show)),
      () => {
        var own = copy talks  // Only the first task may edit what it captures.
        ending = session.run(edit own, wait, event => hold_if_agreed(event, show))
        queue.close(backlog)
        (own, ending)
      },
    )

    talks = ended
    @unsaved += queue.drain(backlog).size
    if @failure is not none and ending is :finished { :canceled } else { ending }
  }
}

fn hold_if_agreed(event: Event, show: fn(Event)) {
  if event is :closed(Closed { proposal, outcome: :submitted }) {
    is_held = queue.try_put(backlog, Agreed { proposal, at: Clock.now() })
    if not is_held { panic("the backlog has no limit, and outlasts the session") }
  } else {
    show(event)
  }
}

// A slow disk makes for large batches, so this lets other tasks run between one loop and the next.
fn Recorder.save_backlog(edit self, show: fn(Event)) {
  // A loop is announced only if its rows have been drafted, and all that was drafted has been
  // saved.
  claim before announce(shown, _) {
    (any Draft.add(_, _, drafted, _) returned _ { drafted == shown })
      and last save returned _
      and (after Draft.add returned _ { save returned _ })
  }

  while @failure is none and queue.pop_many(backlog, Size.largest()) is :ok(batch) {
    var draft = Draft.new()
    for done, agreed in batch {
      invariant every earlier in batch[..done] {
        any Draft.add(_, _, drafted, _) returned _ { drafted == earlier.proposal }
      }

      draft.add(@record, agreed.proposal, agreed.at)
      _ = tasks.yield_now()
    }

    size_before = @file.size
    save(edit @file, draft.text) catch e {
      @failure = e
      @withdraw(batch, size_before)
      return
    }

    @checksum = crc.crc64(@checksum, draft.text)
    for agreed in batch {
      @record.add(agreed.proposal)
      announce(agreed.proposal, show)
      _ = tasks.yield_now()
    }
  }
}

fn announce(proposal: Proposal, show: fn(Event)) {
  show(:closed(Closed { proposal, outcome: :submitted }))
}

fn save(edit file: io.Appender, text: Str) {
  claim if succeeds {
    file.added == old file.added + text.bytes and file.synced_size == file.size
  }

  file.add(text)
  file.sync()
}

// Takes a batch that couldn't be saved out of the file. If the disk refuses that too, the next run
// will count any whole loops that are still there, so this one does as well.
fn Recorder.withdraw(edit self, batch: [Agreed], size_before: Size) {
  stuck = {
    @file.cut_to(size_before)
    @file.sync()
    0
  } catch _ {
    @loops_in_file() - @record.loops
  }

  for at, agreed in batch {
    if at < stuck { @record.add(agreed.proposal) } else { @unsaved += 1 }
  }
}

// If the file can't be read, all that's known of it is what was saved.
fn Recorder.loops_in_file(self) -> Int {
  record.parse(@file.file.read_all(), @record.registry.contracts).record.loops catch _ {
    @record.loops
  }
}
