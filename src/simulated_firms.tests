import sim
import ./helpers { book_of, script_of }

fn scripted(rows: Str) -> SimulatedFirms { parse(script_of(rows), book_of("AB1 BA1 BA1 BC1")) }

const first = Proposal { number: 1, legs: [0, 1], units: 1 }
const second = Proposal { number: 2, legs: [0, 2], units: 1 }

test "a consent comes after its delay, and runs from then"
    with Firms = scripted("A,,consent,2s,1m") {
  sim.set_max_delay(0ms)
  start = Clock.monotonic()
  expect firms.ask("A", first, 5s)?.answer
    == :consent(Consent { proposal: first, expires: start + 62s })
  expect Clock.monotonic() == start + 2s
}

test "a firm's first rule that fits is used, and then the rules for anyone"
    with Firms = scripted("*,,consent,,1m\nA,c1,refuse,,\nA,c1,silent,,") {
  expect firms.ask("A", first, 5s)?.answer == :refusal
  expect firms.ask("A", second, 5s)?.answer is some(:consent(_))
  expect firms.ask("B", first, 5s)?.answer is some(:consent(_))
}

test "a silent, slow or unlisted firm is given the whole wait"
    with Firms = scripted("A,,silent,,\nB,,consent,6s,1m") {
  sim.set_max_delay(0ms)
  start = Clock.monotonic()
  expect firms.ask(each("A", "B", "C"), first, 5s)?.answer == :silence
  expect Clock.monotonic() == start + 5s
}

test "a stopped run isn't a firm's silence" with Firms = scripted("A,,silent,,") {
  expect tasks.limit_waits(1s, () => firms.ask("A", first, 5s)) is none
}

test "a consent may be valid for longer than the clock can count"
    with Firms = scripted("A,,consent,,6000000d") {
  expect firms.ask("A", first, 5s)?.answer is some(:consent(consent))
    and consent.expires > Clock.monotonic()
}

fn mistake_in(rows: Str) -> Text {
  _ = scripted(rows) catch e { return "{e.line}: {e.message}" }
  "accepted"
}

test "a mistake names its line" {
  expect mistake_in("Z,,refuse,,") == `2: the book has no firm "Z"`
  expect mistake_in("A,c9,refuse,,") == `2: the book has no contract "c9"`
  expect mistake_in("A,,yes,,1s") == "2: the answer must be consent, refuse or silent"
  expect mistake_in("A,,consent,,")
    == "2: valid_for must be a length of time, such as 500ms, 2s or 1h"
  expect mistake_in("A,,refuse,{each("-1s", "soon")},")
    == "2: after must be a length of time, such as 500ms, 2s or 1h"
}

data Line { is_for_anyone: Bool, contract: u8? }

test "any script is followed as if it were read from the top" (lines: [Line; 8], count: u8) {
  used = lines[..count % 9]
  var rows = ""
  for at, line in used {
    id = if line.contract is some(number) { "c{number % 4}" } else { "" }
    rows.add("{if line.is_for_anyone { "*" } else { "A" }},{id},consent,,{at + 1}h\n")
  }

  // The length of the consent shows which row was followed.
  fits = used.map(line => if line.contract is some(number) { number % 2 == 0 } else { true })
  fitting = List.filled_by(used.size, at => at).filter(at => fits[at])
  expected = fitting.min_by(at => (used[at].is_for_anyone, at))

  sim.set_max_delay(0ms)
  start = Clock.monotonic()
  answer = with Firms = scripted(rows) { firms.ask("A", second, 5s)?.answer }
  if expected is some(at) {
    expect answer == :consent(Consent { proposal: second, expires: start + 1h * (at + 1) })
  } else {
    expect answer == :silence
  }
}
