// Runs whole sessions against unpredictable firms, while an auditor checks the spec's rules. The
// auditor knows only the book, what the firms said and the events, and calls none of the desk's
// code. It keeps its own count of each contract's tries.
import sim
import tasks
import ./book { Contract }
import ./firms { Firms }
import ./helpers { Trade, book_from, book_of, every_loop, in_book_order, slow_search }
import ./negotiation { Closed, Negotiation, Outcome }
import ./proposal { Consent, Proposal }
import ./registry { Registry }
import ./report
import ./session { Event }

const wait = 10s

// The simulator resumes tasks a little late. Every time in the table below is in whole seconds.
const slack = 400ms

table Mood  | delay: Duration | valid_for: Duration {
  prompt    | 0s              | 1h
  slow      | 6s              | 1h
  fleeting  | 1s              | 3s
  stale     | 1s              | 0s
  confused  | 1s              | 1h
  unwilling | 2s              | 0s
  absent    | 1h              | 1h
}

// Each request, to whichever firm, meets the next mood. The diary has all that the firms said.
shared port Diary = Notebook { next_mood, note, entries }

// A firm's answer to the proposal `number`. With no consent, it's a refusal.
data Said { firm: Text, number: Int, at: MonotonicTime, consent: Consent? }

type Notebook { moods: List<Mood>, asked: List<Text> = [], said: List<Said> = [] }

fn Notebook.next_mood(edit self, firm: Text) -> Mood {
  @asked.push(firm)
  @moods[@asked.size % @moods.size]
}

fn Notebook.note(edit self, take said: Said) { @said.push(said) }

fn Notebook.entries(self) -> Notebook { self }

type Moody {}

Moody is Firms {
  fn ask(self, firm: Str, proposal: Proposal) -> Firms.ask {
    mood = Diary.next_mood(firm)
    if tasks.sleep(mood.delay) is not :woke { return :timed_out }
    if mood is :unwilling {
      Diary.note(Said { firm, number: proposal.number, at: Clock.monotonic(), consent: none })
      return :refuses
    }

    units = if mood is :confused { proposal.units + 1 } else { proposal.units }
    consent = Consent {
      proposal: Proposal { ..proposal, units },
      expires: Clock.monotonic() + mood.valid_for,
    }

    Diary.note(Said { firm, number: proposal.number, at: Clock.monotonic(), consent })
    :consents(consent)
  }
}

fn said_by(firm: Text, proposal: Proposal) -> Said? {
  Diary.entries().said.first_where(said => said.firm == firm and said.number == proposal.number)
}

fn Said.expiry_for(self, proposal: Proposal) -> MonotonicTime? {
  if @consent is some(given) and given.proposal == proposal { given.expires } else { none }
}

// A proposal that expired, and the firms that it awaited which hadn't answered anything yet.
data Lapse { legs: List<Size>, payer: Text, unheard: List<Text> }

type Auditor {
  contracts: List<Contract>,
  tries: Int,
  is_reliable: Bool,  // Whether all that the firms say reaches the program at once.
  left: List<Int>,
  tries_used: List<Int>,  // By refusals and silence.
  lapses: List<Lapse> = [],
  answered_first: Set<Text> = Set(),  // Firms that answered before they let any wait pass.
  open: List<Proposal> = [],
  proposed_at: Map<Int, MonotonicTime> = Map(),
  failed: List<List<Size>> = [],
}

fn Auditor.new(contracts: [Contract], tries: Int, is_reliable: Bool) -> Auditor {
  left = contracts.map(contract => Int(contract.units))
  Auditor { contracts, tries, is_reliable, left, tries_used: List.filled(contracts.size, 0) }
}

fn Auditor.parties(self, proposal: Proposal) -> List<Text> {
  proposal.legs.flat_map(leg => [@contracts[leg].seller, @contracts[leg].buyer])
}

// Any awaited firm that has been silent may pay for an expiry. The firm that paid at the time
// may too, unless one of them is known to be `silent`.
fn Auditor.payers(self, lapse: Lapse, silent: Set<Text>) -> List<Text> {
  late = let_wait_pass().difference(@answered_first)
  lapse.unheard.filter(firm => late.has(firm))
    + if lapse.unheard.any(firm => silent.has(firm)) { [] } else { [lapse.payer] }
}

// Returns none if that depends on which of those firms pays.
fn Auditor.is_out_of_tries(self, at: Size, silent: Set<Text> = Set()) -> Bool? {
  parties = [@contracts[at].seller, @contracts[at].buyer]
  choices = @lapses.filter(lapse => lapse.legs.has(at)).map(lapse => @payers(lapse, silent))
  least = @tries_used[at] + choices.count(payers => payers.all(firm => parties.has(firm)))
  most = @tries_used[at] + choices.count(payers => payers.any(firm => parties.has(firm)))
  if least >= @tries { true } else if most < @tries { false } else { none }
}

// What's left of a contract after the agreed proposals, less those that are still open.
fn Auditor.free(self, at: Size) -> Int {
  @left[at] - @open.filter(proposal => proposal.legs.has(at)).sum(proposal => proposal.units)
}

fn Auditor.watch(edit self, event: Event) {
  @answered_first.add_all(heard().difference(let_wait_pass()))
  match event {
    :proposed(proposal) => {
      expect not @failed.has(in_book_order(proposal.legs))
      expect not proposal.legs.any(leg => @is_out_of_tries(leg) == true)
      expect proposal.legs.map(leg => @free(leg)).min() == proposal.units
      expect not @proposed_at.has(proposal.number)
      @proposed_at[proposal.number] = Clock.monotonic()
      @open.push(proposal)
    }
    :closed(Closed { proposal, outcome }) => {
      expect @open.has(proposal)
      @open.retain(other => other != proposal)
      @check_cause(proposal, outcome)
      if @is_reliable { @check_timing(proposal, outcome) }
      match outcome {
        :submitted => for leg in proposal.legs { @left[leg] -= proposal.units }
        :refused(firm) | :unanswered(firm) => @note_failure(proposal, firm)
        :expired(_, firm) => @note_expiry(proposal, firm)
      }
    }
  }

  for at in 0..@left.size { expect @free(at) >= 0 }
}

fn Auditor.note_failure(edit self, proposal: Proposal, payer: Text) {
  expect @parties(proposal).has(payer)
  @failed.push(in_book_order(proposal.legs))
  for leg in proposal.legs {
    if [@contracts[leg].seller, @contracts[leg].buyer].has(payer) { @tries_used[leg] += 1 }
  }
}

fn Auditor.note_expiry(edit self, proposal: Proposal, payer: Text) {
  expect @parties(proposal).has(payer)
  @failed.push(in_book_order(proposal.legs))
  answered = heard()
  unheard = @parties(proposal).filter(firm => not answered.has(firm))
  @lapses.push(Lapse { legs: proposal.legs, payer, unheard })
}

// What the firms really said has to bear out the outcome.
fn Auditor.check_cause(self, proposal: Proposal, outcome: Outcome) {
  now = Clock.monotonic()
  match outcome {
    :submitted => for party in @parties(proposal) {
      expect said_by(party, proposal)?.expiry_for(proposal) is some(expiry) and now < expiry
    }
    :refused(firm) =>
      expect said_by(firm, proposal) is some(said) and said.expiry_for(proposal) is none
    :expired(firm, _) =>
      expect said_by(firm, proposal)?.expiry_for(proposal) is some(expiry) and expiry <= now
    :unanswered(firm) => if @is_reliable {
      expect said_by(firm, proposal) is none and now >= @proposed_at[proposal.number] + wait
    }
  }
}

// A proposal closes as soon as it can, and a firm that had consented doesn't pay for another's
// expiry.
fn Auditor.check_timing(self, proposal: Proposal, outcome: Outcome) {
  long_ago = Clock.monotonic() - slack
  var is_awaited = false
  for party in @parties(proposal) {
    said = said_by(party, proposal)
    if said is some(answer) and answer.at < long_ago {
      expect answer.expiry_for(proposal) is some(expiry) and expiry >= long_ago
      if outcome is :expired(firm, payer) and payer == party { expect firm == party }
    } else {
      is_awaited = true
    }

    if said is none { expect @proposed_at[proposal.number] + wait >= long_ago }
  }

  expect is_awaited
}

// The firms with an answer that has reached the program.
fn heard() -> Set<Text> {
  calls = Firms.ask.calls.filter(call => call.result is some(:consents(_) | :refuses))
  Set.of(calls.map(call => call.args.firm))
}

fn let_wait_pass() -> Set<Text> {
  calls = Firms.ask.calls.filter(call => call.result is some(:timed_out | :canceled | :malformed))
  Set.of(calls.map(call => call.args.firm))
}

// The firms that were asked and whose answers, if they gave any, never reached the program.
fn never_heard() -> Set<Text> {
  Set.of(Firms.ask.calls.map(call => call.args.firm)).difference(heard())
}

// The report that the user should get, with one space between words.
fn Auditor.expected_report(self, talks: Negotiation, silent: Set<Text>) -> List<Text> {
  var retired = List<Text>(), reduced = List<Text>(), set_aside = List<Text>()
  for at, contract in @contracts {
    left = @left[at]
    row =
      "{contract.id} {contract.seller} {contract.buyer} {contract.terms[0]} {contract.units} {left}"
    if left == 0 { retired.push(row) }
    if 0 < left < contract.units { reduced.push(row) }
    if left > 0 and (@is_out_of_tries(at, silent) else talks.is_set_aside(at)) {
      set_aside.push(contract.id)
    }
  }

  var lines = List<Text>()
  for (title, rows) in [("retired", retired), ("reduced", reduced)] {
    lines.push("Contracts {title}: {rows.size}")
    if not rows.is_empty() { lines.push("id seller buyer terms before after") }
    lines += rows + [""]
  }

  lines += ["Firms that never answered: {silent.size}"] + silent.keys().sorted()
  if not set_aside.is_empty() {
    lines += ["", "Contracts that ran out of tries: {set_aside.size}"] + set_aside
  }

  lines
}

fn net_positions(contracts: [Contract], sizes: [Int]) -> Map<(Text, List<Text>), Int> {
  var positions = Map<(Text, List<Text>), Int>()
  for at, contract in contracts {
    positions.get_or_insert((contract.buyer, contract.terms), 0) += sizes[at]
    positions.get_or_insert((contract.seller, contract.terms), 0) -= sizes[at]
  }

  positions
}

fn report_lines(talks: Negotiation) -> List<Text> {
  report.summary(talks).lines().map(line => line.words().list().join(" "))
}

// Returns the finished negotiation. With no `search_time`, it searches as the program does.
fn audited_run(
  contracts: List<Contract>,
  tries: Int,
  is_reliable: Bool,
  search_time: Duration?,
) -> Negotiation {
  var auditor = Auditor.new(contracts, tries, is_reliable)
  var talks = Negotiation.new(Registry.new(contracts), tries)
  with Firms = Moody {} {
    if search_time is some(duration) {
      session.run(
        edit talks,
        wait,
        event => auditor.watch(event),
        (edit searcher, news, pause) => slow_search(edit searcher, news, pause, duration),
      )
    } else {
      session.run(edit talks, wait, event => auditor.watch(event))
    }

    auditor.check_end(talks)
  }

  talks
}

fn Auditor.check_end(self, talks: Negotiation) {
  silent = never_heard()
  opening = @contracts.map(contract => Int(contract.units))
  expect @open.is_empty() and talks.desk.registry.left == @left
  expect net_positions(@contracts, @left) == net_positions(@contracts, opening)
  expect talks.silent == silent
  for at in 0..@contracts.size {
    expect @is_out_of_tries(at, silent) != (not talks.is_set_aside(at))
  }

  expect report_lines(talks) == @expected_report(talks, silent)

  remaining = every_loop(@contracts, at => {
    @left[at] > 0 and not talks.is_set_aside(at) and not silent.has(@contracts[at].seller)
  })

  expect remaining.all(legs => @failed.has(legs))
}

test "the rules hold for any book and any answers" (
  trades: [Trade; 16],
  moods: [Mood; 5],
  tries: u8,
) {
  // Most requests meet a willing firm, or few loops would ever be agreed.
  mostly_willing: List<Mood> = moods.flat_map(mood => [mood, :prompt, :slow])
  with Diary = Notebook { moods: each(mostly_willing, copy moods[..]) } {
    talks = audited_run(
      book_from(trades),
      Int(tries % 8) + 1,
      is_reliable: true,
      search_time: each(none, 4s),
    )
    diary = Diary.entries()
    expect talks.silent == Set.of(diary.asked).difference(Set.of(diary.said.map(said => said.firm)))
  }
}

test "the rules hold when requests and replies are lost, late or reordered" {
  moods: List<Mood> = [:prompt, :prompt, :fleeting, :prompt, :slow, :prompt, :unwilling]
  search_time = each<Duration?>(none, 4s)
  with Diary = Notebook { moods } {
    _ = simulate(
      () => audited_run(
        book_of("AB9 BC4 CA6 BD7 DA5 CD3 BA2 AC1g CA1g"),
        3,
        is_reliable: false,
        search_time: search_time,
      )
    )
  }
}

// The proved limit on proposals counts units, so it would allow reducing these one unit at a time.
test "a run ends soon even if huge contracts differ by a few units" (
  trades: [Trade; 16],
  moods: [Mood; 5],
) {
  var contracts = book_from(trades)
  for edit contract in contracts {
    if contract.units > 1 { contract.units += 1_000_000_000_000_000 }
  }

  with Diary = Notebook { moods: moods.flat_map(mood => [mood, :prompt, :slow]) } {
    talks = audited_run(contracts, 3, is_reliable: true, search_time: none)
    expect talks.desk.proposed <= 3 * 2 * contracts.size
  }
}

test "the report is right whenever the run is stopped" (
  trades: [Trade; 16],
  moods: [Mood; 5],
  seconds: u8,
) {
  contracts = book_from(trades)
  var auditor = Auditor.new(contracts, 3, is_reliable: true)
  var talks = Negotiation.new(Registry.new(contracts), 3)
  with Diary = Notebook { moods: moods.flat_map(mood => [mood, :prompt, :slow]) },
      Firms = Moody {} {
    // Firms answer on the second, so this falls between their answers.
    stop_after = 1s * (seconds % 32) + 500ms
    _ = tasks.limit_waits(stop_after, () => {
      session.run(
        edit talks,
        wait,
        event => auditor.watch(event),
        (edit searcher, news, pause) => slow_search(edit searcher, news, pause, 2s),
      )
    })

    now = Clock.monotonic()
    answered = Set.of(Diary.entries().said.map(said => said.firm))
    overdue =
      Firms.ask.calls.filter(call => auditor.proposed_at[call.args.proposal.number] + wait <= now)
    silent = Set.of(overdue.map(call => call.args.firm)).difference(answered)
    expect report_lines(talks) == auditor.expected_report(talks, silent)
    expect talks.desk.open.size == auditor.open.size
  }
}

// Stops the task of the request that's `victim`th to be answered or to run out of time.
type Doomed { victim: Int }

shared port Countdown = Doomed { is_next, has_struck }

fn Doomed.is_next(edit self) -> Bool {
  @victim -= 1
  @victim == 0
}

fn Doomed.has_struck(self) -> Bool { @victim <= 0 }

type Mortal {}

Mortal is Firms {
  fn ask(self, firm: Str, proposal: Proposal) -> Firms.ask {
    answer = Moody {}.ask(firm, proposal)
    if Countdown.is_next() { panic("out of memory") }
    answer
  }
}

test "the run ends, and its report is right, whichever request's task is stopped" (
  trades: [Trade; 16],
  moods: [Mood; 5],
  victim: u8,
) {
  sim.allow_panics(1)
  contracts = book_from(trades)
  var auditor = Auditor.new(contracts, 3, is_reliable: false)
  var talks = Negotiation.new(Registry.new(contracts), 3)
  with Diary = Notebook { moods: moods.flat_map(mood => [mood, :prompt, :slow]) },
      Countdown = Doomed { victim: Int(victim % 16) + 1 },
      Firms = Mortal {} {
    ending = tasks.within(24h, () => {
      session.run(
        edit talks,
        wait,
        event => auditor.watch(event),
        (edit searcher, news, pause) => slow_search(edit searcher, news, pause, 2s),
      )
    })

    expect ending is :whole(how)
      and how == if Countdown.has_struck() { :broke_down } else { :finished }
    expect report_lines(talks) == auditor.expected_report(talks, talks.silent)
    expect talks.desk.open.size == auditor.open.size

    // The lost request isn't taken for its firm's silence.
    for firm in talks.silent {
      expect Firms.ask.calls.any(call => call.args.firm == firm and call.result is some(:timed_out))
    }
  }
}
