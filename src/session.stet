// Runs a negotiation to its end. Each request to a firm has a task of its own, and one task owns
// the negotiation and hears their replies through a queue.
import cores
import queue
import tasks
import ./firms
import ./negotiation { Closed, Negotiation, Reply }
import ./proposal { Proposal }
import ./registry { Registry }

pub type Event = proposed(Proposal) | closed(Closed)

data Request { firm: Text, proposal: Frozen<Proposal> }

shared port Inbox = queue.Queue<Reply> { handle }

fn inbox(take request: queue.Request<Reply>) -> queue.Response<Reply> { Inbox.handle(request) }

// Each firm has `wait` to answer a request. If this is canceled, it leaves proposals open.
pub fn run(edit talks: Negotiation, wait: Duration, tell: fn(Event)) {
  claim never uses Registry.submit except [hear_now]

  with Inbox = queue.Queue<Reply>.new(Size.largest()) {
    queue.Queue<Request>.new(64).feed_workers(
      max_tasks: tasks.unlimited,
      send => coordinate(edit talks, send, tell),
      request => ask(request, wait),
    ) catch queue.Unfinished(_) {
      if not tasks.is_canceled() { panic("every request ends in a reply or in silence") }
    }
  }
}

// A request runs on after its proposal has closed. Cutting it short would leave a slow firm looking
// just like one that never answers.
fn ask(request: Request, wait: Duration) {
  answer = firms.ask(request.firm, request.proposal, wait) else return
  _ = queue.put(inbox, Reply { firm: request.firm, number: request.proposal.number, answer })
}

fn coordinate(edit talks: Negotiation, send: fn(take Request) -> Bool, tell: fn(Event)) {
  var awaited = 0
  while not tasks.is_canceled() {
    if talks.may_have_loops { awaited += send_proposals(edit talks, send, tell) }
    if awaited == 0 { return }

    for reply in next_replies(talks.next_expiry()) {
      awaited -= 1
      if hear_now(edit talks, reply) is some(closed) { tell(:closed(closed)) }
    }

    for closed in talks.expire(Clock.monotonic()) { tell(:closed(closed)) }
  }
}

// The clock is read for each reply, since a consent may expire while an earlier one is dealt with.
fn hear_now(edit talks: Negotiation, reply: Reply) -> Closed? {
  claim before Registry.submit(_, _, _, now) { last Clock.monotonic returned now }

  talks.hear(reply, Clock.monotonic())
}

// Asks every party of every new proposal, and returns how many requests that took.
fn send_proposals(edit talks: Negotiation, send: fn(take Request) -> Bool, tell: fn(Event)) -> Int {
  // The search runs on another thread, so that it doesn't use up the time that firms have to
  // answer.
  loops = cores.compute(() => talks.find_loops()) else return 0
  var sent = 0
  for proposal in talks.propose(loops) {
    tell(:proposed(proposal))
    frozen = Frozen.of(proposal)
    for firm in talks.parties(proposal) {
      if not send(Request { firm, proposal: frozen }) { return sent }
      sent += 1
    }
  }

  sent
}

// Waits for a reply, and returns all that have come. Returns no replies if the deadline is first.
fn next_replies(deadline: MonotonicTime?) -> List<Reply> {
  patience = if deadline is some(at) { at - Clock.monotonic() } else { forever }
  _ = tasks.limit_waits(patience, () => queue.wait_for_item(inbox))
  queue.drain(inbox)
}
