// Runs whole sessions against unpredictable firms, while an auditor checks the spec's rules. The
// auditor knows only the book, what the firms said and the events, and calls none of the desk's
// code.
import tasks
import ./book { Contract }
import ./firms { Firms }
import ./helpers { Trade, book_from, book_of, every_loop, in_book_order }
import ./negotiation { Negotiation }
import ./proposal { Consent, Proposal }
import ./session { Event }

// The firms have 10 s to answer.
table Mood  | delay: Duration | valid_for: Duration {
  prompt    | 0s              | 1h
  slow      | 6s              | 1h
  fleeting  | 1s              | 3s
  stale     | 1s              | 0s
  confused  | 1s              | 1h
  unwilling | 2s              | 0s
  absent    | 1h              | 1h
}

// Each request, to whichever firm, meets the next mood. The diary has all that the firms said.
shared port Diary = Notebook { next_mood, note, entries }

type Notebook {
  moods: List<Mood>,
  asked: List<Text> = [],
  answered: Set<Text> = Set(),
  consents: List<(Text, Consent)> = [],
}

fn Notebook.next_mood(edit self, firm: Text) -> Mood {
  @asked.push(firm)
  @moods[@asked.size % @moods.size]
}

fn Notebook.note(edit self, firm: Text, consent: Consent?) {
  @answered.add(firm)
  if consent is some(given) { @consents.push((firm, given)) }
}

fn Notebook.entries(self) -> Notebook { self }

type Moody {}

Moody is Firms {
  fn ask(self, firm: Str, proposal: Proposal) -> Firms.ask {
    mood = Diary.next_mood(firm)
    if tasks.sleep(mood.delay) is not :woke { return :timed_out }
    if mood is :unwilling {
      Diary.note(firm, none)
      return :refuses
    }

    units = if mood is :confused { proposal.units + 1 } else { proposal.units }
    consent = Consent {
      proposal: Proposal { ..proposal, units },
      expires: Clock.monotonic() + mood.valid_for,
    }

    Diary.note(firm, consent)
    :consents(consent)
  }
}

type Auditor {
  contracts: List<Contract>,
  left: List<Int>,
  open: List<Proposal> = [],
  failed: List<List<Size>> = [],
}

fn Auditor.watch(edit self, event: Event) {
  match event {
    :proposed(proposal) => {
      expect not @failed.has(in_book_order(proposal.legs))
      @open.push(proposal)
    }
    :closed(closed) => {
      expect @open.has(closed.proposal)
      @open.retain(proposal => proposal != closed.proposal)
      if closed.outcome is :submitted {
        @check_consents(closed.proposal)
        for leg in closed.proposal.legs { @left[leg] -= closed.proposal.units }
      } else {
        @failed.push(in_book_order(closed.proposal.legs))
      }
    }
  }

  for at, left in @left {
    expect @open.filter(proposal => proposal.legs.has(at)).sum(proposal => proposal.units) <= left
  }
}

fn Auditor.check_consents(self, proposal: Proposal) {
  now = Clock.monotonic()
  diary = Diary.entries()
  for leg in proposal.legs {
    for party in [@contracts[leg].seller, @contracts[leg].buyer] {
      expect diary.consents.any(((firm, consent)) => {
        firm == party and consent.proposal == proposal and now < consent.expires
      })
    }
  }
}

fn net_positions(contracts: [Contract], sizes: [Int]) -> Map<(Text, List<Text>), Int> {
  var positions = Map<(Text, List<Text>), Int>()
  for at, contract in contracts {
    positions.get_or_insert((contract.buyer, contract.terms), 0) += sizes[at]
    positions.get_or_insert((contract.seller, contract.terms), 0) -= sizes[at]
  }

  positions
}

// Returns the finished negotiation.
fn audited_run(contracts: List<Contract>, tries: Int) -> Negotiation {
  opening = contracts.map(contract => Int(contract.units))
  var talks = Negotiation.new(contracts, tries), auditor = Auditor { contracts, left: opening }
  with Firms = Moody {} { session.run(edit talks, 10s, event => auditor.watch(event)) }

  expect auditor.open.is_empty() and talks.desk.registry.left == auditor.left
  expect net_positions(contracts, auditor.left) == net_positions(contracts, opening)
  remaining = every_loop(contracts, at => {
    auditor.left[at] > 0
      and not talks.is_set_aside(at)
      and not talks.silent.has(contracts[at].seller)
  })

  expect remaining.all(legs => auditor.failed.has(legs))
  talks
}

test "the rules hold for any book and any answers" (
  trades: [Trade; 16],
  moods: [Mood; 5],
  tries: u8,
) {
  // Most requests meet a willing firm, or few loops would ever be agreed.
  mostly_willing: List<Mood> = moods.flat_map(mood => [mood, :prompt, :slow])
  with Diary = Notebook { moods: each(mostly_willing, copy moods[..]) } {
    talks = audited_run(book_from(trades), Int(tries % 8) + 1)
    diary = Diary.entries()
    expect talks.silent == Set.of(diary.asked).difference(diary.answered)
  }
}

test "the rules hold when requests and replies are lost, late or reordered" {
  moods: List<Mood> = [:prompt, :prompt, :fleeting, :prompt, :slow, :prompt, :unwilling]
  with Diary = Notebook { moods } {
    _ = simulate(() => audited_run(book_of("AB9 BC4 CA6 BD7 DA5 CD3 BA2 AC1g CA1g"), 3))
  }
}
