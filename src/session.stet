// Runs a negotiation to its end. Each request to a firm has a task of its own, and one task owns
// the negotiation and hears their replies through a queue.
import queue
import runtime
import tasks
import ./firms { Reply }
import ./negotiation { Closed, Negotiation }
import ./proposal { Legs, Proposal }
import ./registry { Registry }
import ./search { News, Search }

pub type Event = proposed(Proposal) | closed(Closed)

data Request { firm: Text, proposal: Frozen<Proposal> }

shared port Outbox = queue.Queue<Request> { handle }

fn outbox(take request: queue.Request<Request>) -> queue.Response<Request> {
  Outbox.handle(request)
}

shared port Inbox = queue.Queue<Reply> { handle }

fn inbox(take request: queue.Request<Reply>) -> queue.Response<Reply> { Inbox.handle(request) }

// The runtime may stop a request's task, as it does when memory runs out, and then no reply will
// ever come. So each task holds one of these, from before it takes a request until it has replied.
unique type Duty {} cleanup report_breakdown()

const breakdown = tasks.Notify.new()

fn report_breakdown() { breakdown.wake_all() }

// A session breaks down if a request's task is stopped, or a search runs out of memory.
pub type Ending = finished | canceled | broke_down

// Each firm has `wait` to answer a request. Unless this finishes, it leaves proposals open. A test
// can pass a `find_loops` that takes simulated time.
pub fn run(
  edit talks: Negotiation,
  wait: Duration,
  tell: fn(Event),
  find_loops: fn(edit Search, News, fn() fails Stopped) -> List<Legs> fails Stopped = search_now,
) -> ignorable Ending {
  claim never uses Registry.submit except [hear_now]

  with Outbox = queue.Queue<Request>.new(64), Inbox = queue.Queue<Reply>.new(Size.largest()) {
    (is_finished, _) = tasks.cancel_on_wake(
      breakdown,
      () => tasks.all(
        () => {
          is_done = coordinate(edit talks, tell, find_loops)
          queue.close(outbox)
          is_done and not tasks.is_canceled()
        },
        () => tasks.workers(max_tasks: tasks.unlimited, next_job, job => ask(job, wait)),
      ),
    )

    if is_finished { :finished } else if tasks.is_canceled() { :canceled } else { :broke_down }
  }
}

pub data Stopped {}

pub fn search_now(edit searcher: Search, news: News, pause: fn() fails Stopped) -> List<Legs> {
  // The requests that are ready go first, so that more may be freed before anything is proposed.
  stop_if_out_of_memory()
  _ = tasks.sleep(0s)
  loops = searcher.find_loops(news, pause)
  stop_if_out_of_memory()
  loops
}

// Nothing stops this task's search at the memory limit. But past that, the runtime stops the
// requests' tasks and their cleanups too, so they couldn't report that, and the run would hang.
fn stop_if_out_of_memory() {
  limit = runtime.read(:memory_limit) else return
  if runtime.read(:memory_long_lived) is some(used) and used >= limit {
    report_breakdown()
    fail Stopped {}
  }
}

type Job { request: Request, duty: Duty }

fn next_job() -> tasks.Next<Job> {
  duty = Duty {}
  if queue.pop(outbox) is :ok(request) { return :ok(Job { request, duty }) }
  duty.cancel_cleanup()
  :done
}

// A request runs on after its proposal has closed. Cutting it short would leave a slow firm looking
// just like one that never answers.
fn ask(take job: Job, wait: Duration) {
  Job { request, duty } = take job
  if firms.ask(request.firm, request.proposal, wait) is some(reply) { _ = queue.put(inbox, reply) }
  duty.cancel_cleanup()
}

// Consents go on expiring while this task is busy. So it hears replies all through a search, and
// after each loop that it proposes or drops, however many others are waiting. Returns false if it
// was stopped.
fn coordinate(
  edit talks: Negotiation,
  tell: fn(Event),
  find_loops: fn(edit Search, News, fn() fails Stopped) -> List<Legs> fails Stopped,
) -> Bool {
  var searcher = Search.new(talks.desk.registry.contracts), awaited = 0
  while not tasks.is_canceled() {
    if talks.untold.calls_for_search {
      news = talks.take_news()
      loops = find_loops(edit searcher, news, () => {
        stop_if_out_of_memory()
        if not tasks.yield_now() { fail Stopped {} }
        awaited -= catch_up(edit talks, tell)
      }) catch Stopped(_) {
        return false
      }

      for legs in loops {
        if tasks.is_canceled() { return false }
        if talks.propose(legs) is some(proposal) {
          tell(:proposed(proposal))
          awaited += ask_parties(talks, proposal)
        } else {
          // Nothing was sent, so nothing else gives the requests' tasks a turn.
          _ = tasks.yield_now()
        }

        awaited -= catch_up(edit talks, tell)
      }
    } else {
      if awaited == 0 { return true }
      awaited -= listen(edit talks, tell)
    }
  }

  false
}

// Returns how many requests were sent.
fn ask_parties(talks: Negotiation, proposal: Proposal) -> Int {
  frozen = Frozen.of(proposal)
  var sent = 0
  for firm in talks.parties(proposal) {
    if not queue.put(outbox, Request { firm, proposal: frozen }) { break }
    sent += 1
  }

  sent
}

// Waits for a reply or the next expiry, and then catches up.
fn listen(edit talks: Negotiation, tell: fn(Event)) -> Int {
  patience = if talks.next_expiry() is some(at) { at - Clock.monotonic() } else { forever }
  _ = tasks.limit_waits(patience, () => queue.wait_for_item(inbox))
  catch_up(edit talks, tell)
}

// Deals with the replies that have come, and then with expired consents. Returns how many replies
// there were.
fn catch_up(edit talks: Negotiation, tell: fn(Event)) -> Int {
  replies = queue.drain(inbox)
  for reply in replies {
    if hear_now(edit talks, reply) is some(closed) { tell(:closed(closed)) }
  }

  for closed in talks.expire(Clock.monotonic()) { tell(:closed(closed)) }
  replies.size
}

// The clock is read for each reply, since a consent may expire while an earlier one is dealt with.
fn hear_now(edit talks: Negotiation, reply: Reply) -> Closed? {
  claim before Registry.submit(_, _, _, now) { last Clock.monotonic returned now }

  talks.hear(reply, Clock.monotonic())
}
