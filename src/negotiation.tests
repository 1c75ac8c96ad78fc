import ./firms { Answer, Firms }
import ./helpers { Trade, book_from, registry_of }
import ./proposal { Consent }
import ./search { Search }

fn at(seconds: Int) -> MonotonicTime { MonotonicTime.distant_past() + 1s * seconds }

// Makes a new search each time, and so has to tell it everything.
fn Negotiation.search(edit self) -> List<Legs> {
  @untold = Untold.new()
  var searcher = Search.new(@desk.registry.contracts)
  searcher.find_loops_at_once(@take_news())
}

fn Negotiation.next_round(edit self) -> List<Proposal> {
  loops = @search()
  loops.map(found => @propose(found) else panic("nothing has changed since the search"))
}

fn Negotiation.reply(
  edit self,
  firm: Str,
  proposal: Proposal,
  answer: Answer,
  now: Int = 0,
) -> Outcome? {
  Firms.ask.answer_next(match answer {
    :consent(given) => :consents(given)
    :refusal => :refuses
    :silence => :timed_out
  })

  @hear(firms.ask(firm, proposal, 1s) else panic("the test isn't stopped"), at(now))?.outcome
}

fn consent(proposal: Proposal, until: Int = 10) -> Answer {
  :consent(Consent { proposal, expires: at(until) })
}

test "a refusal frees the contracts for another loop, even the refuser's own" {
  var talks = Negotiation.new(registry_of("AB5 BC5 CA5 CD3 DB3"), 5)
  [first] = talks.next_round() else panic("one loop fits")
  expect first.legs == [0, 1, 2] and not talks.untold.calls_for_search
  expect talks.reply("C", first, :refusal) == :refused("C")
  expect talks.untold.calls_for_search
  expect talks.next_round() == [Proposal { number: 2, legs: [3, 4, 1], units: 3 }]
}

test "consents to a closed proposal don't carry over to the next" {
  var talks = Negotiation.new(registry_of("AB5 BA5 BA5"), 5)
  first = talks.next_round()[0]
  expect talks.reply("B", first, :refusal) == :refused("B")
  second = talks.next_round()[0]
  expect talks.reply("A", first, consent(first)) is none
  expect talks.reply("B", second, consent(second)) is none
  expect talks.reply("A", second, consent(second)) == :submitted
  expect talks.desk.registry.left == [0, 5, 0]
}

test "consent to another amount is a refusal" {
  var talks = Negotiation.new(registry_of("AB5 BA5"), 5)
  first = talks.next_round()[0]
  expect talks.reply("A", first, consent(Proposal { ..first, units: 4 })) == :refused("A")
}

test "an expired consent frees the loop, and counts against the firm that was awaited" {
  var talks = Negotiation.new(registry_of("AB5 BC5 CA5"), 5)
  first = talks.next_round()[0]
  expect talks.reply("A", first, consent(first, until: 9)) is none
  expect talks.reply("B", first, consent(first, until: 4)) is none
  expect talks.next_expiry() == at(4) and talks.expire(at(3)).is_empty()
  expect talks.expire(at(4)) == [Closed { proposal: first, outcome: :expired("B", "C") }]
  expect talks.desk.free == [5, 5, 5] and talks.tries.used == [0, 1, 1]
  expect talks.expire(at(9)).is_empty() and talks.next_round().is_empty()
}

test "a consent that arrives expired submits nothing, and counts against its own firm" {
  var talks = Negotiation.new(registry_of("AB5 BC5 CA5"), 5)
  first = talks.next_round()[0]
  for firm in ["A", "C"] { expect talks.reply(firm, first, consent(first)) is none }
  expect talks.reply("B", first, consent(first, until: 2), now: 2) is none
  expect talks.expire(at(2)) == [Closed { proposal: first, outcome: :expired("B", "B") }]
  expect talks.desk.registry.left == [5, 5, 5] and talks.tries.used == [1, 1, 0]
}

test "a silent firm is left out until it answers something" {
  var talks = Negotiation.new(registry_of("AB5 BA5 BA5 BC1 CB1"), 5)
  [first, other] = talks.next_round() else panic("two loops fit")
  expect talks.reply("B", first, :silence) == :unanswered("B")
  expect talks.silent.has("B") and talks.next_round().is_empty()

  expect talks.reply("B", other, consent(other)) is none
  expect talks.silent.is_empty() and talks.untold.calls_for_search
  [again] = talks.next_round() else panic("B is back")
  expect talks.reply("B", again, :silence) == :unanswered("B")
  expect talks.silent.is_empty()
}

test "a contract is set aside when its tries are used up" {
  var talks = Negotiation.new(registry_of("AB1 BA1 BA1 BA1"), 2)
  for _ in 0..2 {
    expect not talks.is_set_aside(0)
    expect talks.reply("A", talks.next_round()[0], :refusal) == :refused("A")
  }

  expect talks.is_set_aside(0) and talks.next_round().is_empty()
}

test "other firms' refusals never use up a contract's tries" {
  var talks = Negotiation.new(registry_of("AB1 BC1 CA1 BD1 DA1"), 1)
  expect talks.reply("C", talks.next_round()[0], :refusal) == :refused("C")
  expect talks.next_round()[0].legs == [0, 3, 4]
}

test "a loop isn't proposed if a firm fell silent or a contract ran out of tries after the search" {
  (tries, answer) = each<(Tries, Answer)>((5, :silence), (1, :refusal))
  var talks = Negotiation.new(registry_of("AB2 BA1 BA1"), tries)
  [first, second] = talks.search() else panic("two loops fit")
  expect talks.reply("B", talks.propose(first) else panic("it's fresh"), answer) is not none
  expect talks.propose(second) is none and talks.untold.calls_for_search
}

test "a loop isn't proposed if it failed, for another amount, after the search" {
  var talks = Negotiation.new(registry_of("AB2 BC1 CA1 BA2"), 5)
  detour = talks.propose([0, 1, 2]) else panic("it fits")
  [part] = talks.next_round() else panic("one loop fits")
  expect talks.reply("C", detour, :refusal) == :refused("C")

  [rest] = talks.search() else panic("one loop fits")
  expect rest == part.legs and talks.reply("A", part, :refusal) == :refused("A")
  expect talks.propose(each<Legs>([0, 3], [3, 0])) is none
}

test "a loop with nothing free isn't proposed, loses no try and is proposed later" {
  var talks = Negotiation.new(registry_of("AB4 BC4 CA4 BD4 DA4"), 1)
  [with_c] = talks.next_round() else panic("one loop fits")
  expect talks.propose([0, 3, 4]) is none
  expect talks.reply("C", with_c, :refusal) == :refused("C")
  expect talks.next_round() == [Proposal { number: 2, legs: [0, 3, 4], units: 4 }]
}

test "a firm that falls silent calls for a new search, even if its proposal has closed" {
  var talks = Negotiation.new(registry_of("AB1 BA1"), 5)
  first = talks.next_round()[0]
  expect talks.reply("A", first, :refusal) == :refused("A") and talks.next_round().is_empty()
  expect talks.reply("B", first, :silence) is none and talks.untold.calls_for_search
}

test "an expiry is paid for by the firm most suspected since it last completed a loop" {
  var talks = Negotiation.new(registry_of("AB1 BA1 AC1 CA1 AD1 DA1 AE1 EA1"), 5)
  [with_b, with_c, with_d, with_e] = talks.next_round() else panic("four loops fit")
  for (proposal, until) in [(with_b, 1), (with_c, 2), (with_d, 9), (with_e, 4)] {
    expect talks.reply("A", proposal, consent(proposal, until)) is none
  }

  expect talks.expire(at(2)).map(closed => closed.outcome)
    == [:expired("A", "B"), :expired("A", "A")]
  expect talks.reply("D", with_d, consent(with_d), now: 3) == :submitted
  expect talks.expire(at(4)) == [Closed { proposal: with_e, outcome: :expired("A", "E") }]
}

test "a negotiation starts from what earlier loops have left" {
  var earlier = registry_of("AB10 BC6 CA8 BD10 DA7")
  earlier.replay(Proposal { number: 1, legs: [0, 1, 2], units: 6 })
  var talks = Negotiation.new(earlier, 5)
  expect talks.next_round() == [Proposal { number: 1, legs: [0, 3, 4], units: 4 }]
}

type Step = search | consents(u8) | refuses(u8) | lets_wait_pass(u8) | time_passes

// A failed proposal, the firm that pays for it, and those that it expired waiting for. There are
// none of those once a silent firm has paid.
data Failure { legs: Legs, payer: Text, awaited: List<Text> = [] }

// Counts tries by the rules' own words, from the whole history.
type Tally { failures: List<Failure> = [], answered: Set<Text> = Set(), silent: Set<Text> = Set() }

fn Tally.note(edit self, firm: Text, answer: Answer) {
  if answer is not :silence { @answered.add(firm) }
  @silent.add(firm)
  @silent = @silent.difference(@answered)
  for edit failure in @failures {
    if @silent.has(firm) and failure.awaited.has(firm) {
      failure = Failure { legs: failure.legs, payer: firm }
    }
  }
}

fn Tally.note_expiry(edit self, legs: Legs, payer: Text, awaited: List<Text>) {
  if awaited.any(firm => @silent.has(firm)) {
    expect awaited.has(payer) and @silent.has(payer)
    @failures.push(Failure { legs, payer: payer })
  } else {
    @failures.push(Failure { legs, payer: payer, awaited })
  }
}

fn Tally.tries_used(self, at: Size, contract: Contract) -> Int {
  @failures.count(one => one.legs.has(at) and [contract.seller, contract.buyer].has(one.payer))
}

test "in any order of events, an expiry costs only a silent firm that it waited for" (
  trades: [Trade; 24],
  steps: [Step; 60],
  tries: u8,
) {
  contracts = book_from(trades)
  var talks = Negotiation.new(Registry.new(contracts), Int(tries % 3) + 1), tally = Tally {}
  var requests = List<(Text, Proposal)>(), now = 0
  for step in [:search] + steps[..] {
    match step {
      :search => for proposal in talks.next_round() {
        for firm in talks.parties(proposal) { requests.push((firm, proposal)) }
      }
      :time_passes => {
        now += 1
        for Closed { proposal, outcome } in talks.expire(at(now)) {
          :expired(_, payer) = outcome else panic("only expiries are due")
          awaited = requests.filter(request => request.1 == proposal).map(request => request.0)
          tally.note_expiry(proposal.legs, payer, awaited)
        }
      }
      :consents(choice) | :refuses(choice) | :lets_wait_pass(choice) => {
        if requests.is_empty() { continue }
        (firm, proposal) = requests.remove(Int(choice) % requests.size)

        // C and D seldom answer, or they'd seldom be silent.
        answer: Answer = if step is :lets_wait_pass(_) or (firm >= "C" and choice % 5 > 0) {
          :silence
        } else if step is :refuses(_) and choice % 3 == 0 {
          :refusal
        } else {
          consent(proposal, until: now + 1)
        }

        tally.note(firm, answer)
        if talks.reply(firm, proposal, answer, now) is some(:refused(_) | :unanswered(_)) {
          tally.failures.push(Failure { legs: proposal.legs, payer: firm })
        }
      }
    }

    for leg, contract in contracts {
      expect talks.tries.used[leg] == tally.tries_used(leg, contract)
    }
  }
}

test "tries that are given back stay so, even if the silent firm answers after all" {
  var talks = Negotiation.new(registry_of("AB3 BC1 CA1 BD1 DA1 DE1 ED1"), 1)
  [with_c, with_d, other] = talks.next_round() else panic("three loops fit")
  for proposal in [with_c, with_d] {
    expect talks.reply("A", proposal, consent(proposal, until: 1)) is none
    expect talks.reply("B", proposal, consent(proposal)) is none
  }

  expect talks.expire(at(1)).map(closed => closed.outcome)
    == [:expired("A", "C"), :expired("A", "A")]
  expect talks.is_set_aside(0)

  expect talks.reply("D", with_d, :silence) is none and not talks.is_set_aside(0)
  expect talks.reply("D", other, consent(other)) is none and talks.silent.is_empty()
  expect talks.tries.used == [0, 1, 1, 1, 1, 0, 0]
}
