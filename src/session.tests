import sim
import ./firms { Firms }
import ./helpers { book_of, registry_of, script_of, slow_search }
import ./proposal { Consent }
import ./simulated_firms

// Returns what happened, with the whole seconds since the start. Making a proposal takes `busy`.
fn timeline(book: Str, script: Str, busy: Duration = 0s) -> List<Text> {
  sim.set_max_delay(0ms)
  contracts = book_of(book)
  start = Clock.monotonic()
  var talks = Negotiation.new(Registry.new(contracts), 5), lines = List<Text>()
  with Firms = simulated_firms.parse(script_of(script), contracts) {
    run(edit talks, 10s, event => {
      what = match event {
        :proposed(proposal) => "#{proposal.number} {proposal.legs}"
        :closed(closed) => "#{closed.proposal.number} {closed.outcome}"
      }

      lines.push("{(Clock.monotonic() - start).seconds()}s {what}")
      if event is :proposed(_) and busy > 0s { _ = tasks.sleep(busy) }
    })
  }

  lines + ["{(Clock.monotonic() - start).seconds()}s end, silent: {talks.silent.keys().join(" ")}"]
}

test "all the parties of all the loops are asked at once" {
  expect timeline("AB5 BC5 CA5 AD1g DA1g", "*,,consent,3s,1m\nD,,consent,2s,1m").last()
    == "3s end, silent: "
}

test "a refusal is worked around at once, and a slow firm still gets its time" {
  expect timeline(
    "AB5 BC5 CE5 EA5 BD5 DF5 FA5",
    "*,,consent,1s,1m\nC,,refuse,2s,\nE,,consent,9s,1m",
  )
    == [
      "0s #1 [0, 1, 2, 3]",
      `2s #1 refused("C")`,
      "2s #2 [0, 4, 5, 6]",
      "3s #2 submitted",
      "9s end, silent: ",
    ]
}

test "an expiry is worked around at once, without waiting for any reply" {
  expect timeline("AB5 BC5 CA5 BD5 DA5", "*,,consent,1s,3s\nC,,silent,,") == [
    "0s #1 [0, 1, 2]",
    `4s #1 expired("A", "C")`,
    "4s #2 [0, 3, 4]",
    "5s #2 submitted",
    "10s end, silent: C",
  ]
}

test "silence is worked around when the wait is over" {
  expect timeline("AB5 BC5 CA5 CA5 BD5 DA5", "*,,consent,1s,1m\nC,,silent,,") == [
    "0s #1 [0, 1, 2]",
    `10s #1 unanswered("C")`,
    "10s #2 [0, 4, 5]",
    "11s #2 submitted",
    "11s end, silent: C",
  ]
}

// B can get back to A in 36 ways through X, or by a longer way that avoids X.
const detours =
  "AB1 BC1 CX1 XA1 BD1 DX1 XA1 BE1 EX1 XA1 BF1 FX1 XA1 BG1 GX1 XA1 BH1 HX1 XA1 BP1 PQ1 QR1 RA1"

test "a firm that makes consents expire doesn't use up other firms' tries" {
  script = each(
    "X,,consent,1s,0s\n*,,consent,2s,1m",
    "X,,consent,1s,1s\n*,,consent,3s,1m",
    "X,,consent,5s,1m\n*,,consent,1s,2s",
  )

  lines = timeline(detours, script)
  expect lines.last_where(line => line.contains("[")) is some(line)
    and line.contains("19, 20, 21, 22")
  expect lines.count(line => line.ends_with("submitted")) == 1
}

test "consents don't expire unheard while other proposals are being made" {
  lines = timeline("AB1 BA1 ".repeat(10), "*,,consent,1s,3s", busy: 1s)
  expect lines.count(line => line.ends_with("submitted")) == 10
  expect not lines.any(line => line.contains("expired"))
}

test "consents don't expire unheard during a long search" {
  sim.set_max_delay(0ms)
  contracts = book_of("AB1 BA1 CD1 DC1")
  script = script_of("A,,refuse,1s,\n*,,consent,2s,1s")
  var talks = Negotiation.new(Registry.new(contracts), 5)
  with Firms = simulated_firms.parse(script, contracts) {
    run(
      edit talks,
      10s,
      _ => {},
      (edit searcher, news, pause) => slow_search(edit searcher, news, pause, 5s),
    )
  }

  expect talks.desk.registry.left == [1, 1, 0, 0]
}

// Returns each proposal's contracts and amount. Every search takes 5s.
fn proposals_with_slow_search(book: Str, script: Str) -> List<Text> {
  sim.set_max_delay(0ms)
  contracts = book_of(book)
  var talks = Negotiation.new(Registry.new(contracts), 5), proposals = List<Text>()
  with Firms = simulated_firms.parse(script_of(script), contracts) {
    run(
      edit talks,
      10s,
      event => if event is :proposed(made) { proposals.push("{made.legs} by {made.units}") },
      (edit searcher, news, pause) => slow_search(edit searcher, news, pause, 5s),
    )
  }

  proposals
}

test "a proposal includes what a refusal, an expiry or silence freed during the search" {
  // C's refusal starts a search, which is still running when E's loop fails.
  trouble = each("E,,refuse,8s,", "E,,consent,7s,0s", "E,,silent,,")
  expect proposals_with_slow_search(
    "AB10 BC5 CA5 BE5 EA5 BD10 DA10",
    "C,,refuse,6s,\n{trouble}\n*,,consent,1s,1m",
  ) == ["[0, 1, 2] by 5", "[0, 3, 4] by 5", "[0, 5, 6] by 10"]
}

test "the contracts of a loop that had nothing free are searched again" {
  // E's refusal comes during the second search, which found [0, 3, 6] and then [0, 7, 8].
  expect proposals_with_slow_search(
    "AB2 BC3 CA3 BD2 DE1 EB1 DA2 BF1 FA1 AB1",
    "C,,refuse,6s,\nE,,refuse,8s,\n*,,consent,1s,1m",
  ) == ["[0, 1, 2] by 2", "[1, 2, 9] by 1", "[3, 4, 5] by 1", "[0, 3, 6] by 2", "[7, 8, 9] by 1"]
}

test "replies are heard while loops with nothing free are being passed over" {
  sim.set_max_delay(0ms)
  contracts = book_of("AB1 BA1 CD1 DC1")
  script = script_of("*,,consent,,1s")
  var talks = Negotiation.new(Registry.new(contracts), 5), events = List<Event>()
  with Firms = simulated_firms.parse(script, contracts) {
    run(
      edit talks,
      10s,
      event => events.push(event),
      (edit _, _, _) => List<Legs>.filled(1000, [0, 1]) + [[2, 3]],
    )
  }

  expect events is [:proposed(_), :closed(_), :proposed(_), :closed(_)]
}

// Everyone consents, but a request to D has its task stopped, as when memory runs out.
type OutOfMemoryAtD {}

OutOfMemoryAtD is Firms {
  fn ask(self, firm: Str, proposal: Proposal) -> Firms.ask {
    if firm == "D" {
      _ = tasks.sleep(1s)
      panic("out of memory")
    }

    :consents(Consent { proposal, expires: Clock.monotonic() + 1m })
  }
}

test "the run ends if a request's task is stopped, and blames no firm"
    with Firms = OutOfMemoryAtD {} {
  sim.allow_panics(1)
  var talks = Negotiation.new(registry_of("AB1 BA1 CD1 DC1"), 5)
  expect tasks.within(11s, () => run(edit talks, 10s, _ => {})) is :whole(:broke_down)
  expect talks.desk.registry.left == [0, 0, 1, 1] and talks.silent.is_empty()
}

test "a run whose search is stopped doesn't pass for a finished one"
    with Firms = OutOfMemoryAtD {} {
  var talks = Negotiation.new(registry_of("AB1 BA1"), 5)
  expect run(edit talks, 10s, _ => {}, (edit _, _, _) => fail Stopped {}) is :broke_down
}
