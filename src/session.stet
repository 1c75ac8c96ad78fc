// Runs a negotiation to its end. Each request to a firm has a task of its own, and one task owns
// the negotiation and hears their replies through a queue.
import cores
import queue
import tasks
import ./firms { Reply }
import ./negotiation { Closed, Negotiation, Snapshot }
import ./proposal { Legs, Proposal }
import ./registry { Registry }

pub type Event = proposed(Proposal) | closed(Closed)

data Request { firm: Text, proposal: Frozen<Proposal> }

shared port Inbox = queue.Queue<Reply> { handle }

fn inbox(take request: queue.Request<Reply>) -> queue.Response<Reply> { Inbox.handle(request) }

// Each firm has `wait` to answer a request. If this is canceled, it leaves proposals open. A test
// can pass a `find_loops` that takes simulated time.
pub fn run(
  edit talks: Negotiation,
  wait: Duration,
  tell: fn(Event),
  find_loops: concurrent fn(Snapshot) -> List<Legs> = search_on_helper,
) {
  claim never uses Registry.submit except [hear_now]

  with Inbox = queue.Queue<Reply>.new(Size.largest()) {
    queue.Queue<Request>.new(64).feed_workers(
      max_tasks: tasks.unlimited,
      send => coordinate(edit talks, send, tell, find_loops),
      request => ask(request, wait),
    ) catch queue.Unfinished(_) {
      if not tasks.is_canceled() { panic("every request ends in a reply or in silence") }
    }
  }
}

// The search runs on another thread, so that it doesn't use up the time that firms have to answer.
pub fn search_on_helper(snapshot: Snapshot) -> List<Legs> {
  cores.compute(() => snapshot.find_loops()) else []
}

// A request runs on after its proposal has closed. Cutting it short would leave a slow firm looking
// just like one that never answers.
fn ask(request: Request, wait: Duration) {
  reply = firms.ask(request.firm, request.proposal, wait) else return
  _ = queue.put(inbox, reply)
}

// Consents go on expiring while this task is busy. So it hears replies all through a search, and
// after each loop that it proposes or drops, however many others are waiting.
fn coordinate(
  edit talks: Negotiation,
  send: fn(take Request) -> Bool,
  tell: fn(Event),
  find_loops: concurrent fn(Snapshot) -> List<Legs>,
) {
  var awaited = 0
  while not tasks.is_canceled() {
    if talks.may_have_loops {
      snapshot = talks.snapshot()
      (heard, loops) =
        tasks.race(() => listen_until_canceled(edit talks, tell), () => find_loops(snapshot))

      awaited -= heard
      for legs in loops {
        if tasks.is_canceled() { return }
        if talks.propose(legs) is some(proposal) {
          tell(:proposed(proposal))
          awaited += ask_parties(talks, proposal, send)
        } else {
          // Nothing was sent, so nothing else gives the requests' tasks a turn.
          _ = tasks.yield_now()
        }

        awaited -= catch_up(edit talks, tell)
      }
    } else {
      if awaited == 0 { return }
      awaited -= listen(edit talks, tell)
    }
  }
}

// Returns how many requests were sent.
fn ask_parties(talks: Negotiation, proposal: Proposal, send: fn(take Request) -> Bool) -> Int {
  frozen = Frozen.of(proposal)
  var sent = 0
  for firm in talks.parties(proposal) {
    if not send(Request { firm, proposal: frozen }) { break }
    sent += 1
  }

  sent
}

// Returns how many replies were heard.
fn listen_until_canceled(edit talks: Negotiation, tell: fn(Event)) -> Int {
  var heard = 0
  while not tasks.is_canceled() { heard += listen(edit talks, tell) }
  heard
}

// Waits for a reply or the next expiry, and then catches up.
fn listen(edit talks: Negotiation, tell: fn(Event)) -> Int {
  patience = if talks.next_expiry() is some(at) { at - Clock.monotonic() } else { forever }
  _ = tasks.limit_waits(patience, () => queue.wait_for_item(inbox))
  catch_up(edit talks, tell)
}

// Deals with the replies that have come, and then with expired consents. Returns how many replies
// there were.
fn catch_up(edit talks: Negotiation, tell: fn(Event)) -> Int {
  replies = queue.drain(inbox)
  for reply in replies {
    if hear_now(edit talks, reply) is some(closed) { tell(:closed(closed)) }
  }

  for closed in talks.expire(Clock.monotonic()) { tell(:closed(closed)) }
  replies.size
}

// The clock is read for each reply, since a consent may expire while an earlier one is dealt with.
fn hear_now(edit talks: Negotiation, reply: Reply) -> Closed? {
  claim before Registry.submit(_, _, _, now) { last Clock.monotonic returned now }

  talks.hear(reply, Clock.monotonic())
}
