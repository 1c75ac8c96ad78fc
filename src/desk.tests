import ./helpers { book_of, registry_of }

fn Desk.offer(edit self, legs: Legs) -> Proposal { @propose(legs) else panic("units are free") }

fn Desk.agree(edit self, firms: Str, proposal: Proposal, now: MonotonicTime) -> List<Bool> {
  firms.words().map(firm => @add_consent(firm, Consent { proposal, expires: now + 1s }, now))
}

test "a proposal is submitted at its last consent, and only once" {
  var desk = Desk.new(registry_of("AB5 BC7 CA9"))
  proposal = desk.offer([0, 1, 2])
  expect desk.agree("A A Z B C C", proposal, Clock.monotonic())
    == [false, false, false, false, true, false]
  expect desk.registry.left == [0, 2, 4] and desk.free == [0, 2, 4] and desk.open.is_empty()
}

test "a consent is good until the moment that it expires" {
  var desk = Desk.new(registry_of("AB5 BA5"))
  start = Clock.monotonic()
  proposal = desk.offer([0, 1])
  (delay, is_submitted) = each((1s - 1us, true), (1s, false))
  expect desk.agree("A", proposal, start) == [false]
  expect desk.agree("B", proposal, start + delay) == [is_submitted]
}

test "consent to anything but the exact proposal doesn't count" {
  var desk = Desk.new(registry_of("AB5 BA5 BA5"))
  now = Clock.monotonic()
  earlier = desk.offer([0, 1])
  expect desk.agree("A", earlier, now) == [false]
  expect desk.withdraw(earlier.number) is not none

  proposal = desk.offer([0, 1])
  other = each(earlier, Proposal { ..proposal, units: 3 }, Proposal { ..proposal, legs: [0, 2] })
  expect desk.agree("A", other, now) == [false]
  expect desk.agree("B", proposal, now) == [false]
  expect desk.agree("A", proposal, now) == [true]
}

test "proposals share a contract, and one that's withdrawn frees just its own units" {
  var desk = Desk.new(registry_of("AB9 BA4 BA5"))
  first = desk.offer([0, 1])
  _ = desk.offer([0, 2])
  expect desk.free == [0, 0, 0]
  expect desk.withdraw(first.number) is not none
  expect desk.withdraw(first.number) is none
  expect desk.free == [4, 4, 0] and desk.registry.left == [9, 4, 5]
}

test "a loop is proposed for its smallest free amount, or not at all" {
  var desk = Desk.new(registry_of("AB9 BA2 BC8 CA9"))
  expect desk.offer([0, 1]).units == 2 and desk.offer([0, 2, 3]).units == 7
  expect desk.propose([0, 2, 3]) is none
  expect desk.withdraw(1) is not none
  expect desk.propose([0, 2, 3]) == Proposal { number: 3, legs: [0, 2, 3], units: 1 }
}

test "a loop is closed, has one set of terms and uses each contract once" {
  contracts = book_of("AB1 BC1 CA1 CA1g")
  expect forms_loop(contracts, [1, 2, 0])
  broken = each<Legs>([], [0], [0, 1], [0, 2, 1], [0, 1, 3], [0, 1, 4], [0, 1, 2, 0, 1, 2])
  expect not forms_loop(contracts, broken)
}
