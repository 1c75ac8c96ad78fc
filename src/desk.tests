import ./helpers { book_of }

fn Desk.agree(edit self, firms: Str, proposal: Proposal, now: MonotonicTime) -> List<Bool> {
  firms.words().map(firm => @add_consent(firm, Consent { proposal, expires: now + 1s }, now))
}

test "a proposal is submitted at its last consent, and only once" {
  var desk = Desk.new(book_of("AB5 BC7 CA9"))
  proposal = desk.propose([0, 1, 2], 2)
  expect desk.agree("A A Z B C C", proposal, Clock.monotonic())
    == [false, false, false, false, true, false]
  expect desk.registry.left == [3, 5, 7] and desk.free == [3, 5, 7] and desk.open.is_empty()
}

test "a consent is good until the moment that it expires" {
  var desk = Desk.new(book_of("AB5 BA5"))
  start = Clock.monotonic()
  proposal = desk.propose([0, 1], 5)
  (delay, is_submitted) = each((1s - 1us, true), (1s, false))
  expect desk.agree("A", proposal, start) == [false]
  expect desk.agree("B", proposal, start + delay) == [is_submitted]
}

test "consent to anything but the exact proposal doesn't count" {
  var desk = Desk.new(book_of("AB5 BA5 BA5"))
  now = Clock.monotonic()
  earlier = desk.propose([0, 1], 4)
  expect desk.agree("A", earlier, now) == [false]
  expect desk.withdraw(earlier.number) is not none

  proposal = desk.propose([0, 1], 4)
  other = each(earlier, Proposal { ..proposal, units: 3 }, Proposal { ..proposal, legs: [0, 2] })
  expect desk.agree("A", other, now) == [false]
  expect desk.agree("B", proposal, now) == [false]
  expect desk.agree("A", proposal, now) == [true]
}

test "proposals share a contract, and one that's withdrawn frees just its own units" {
  var desk = Desk.new(book_of("AB9 BA4 BA5"))
  first = desk.propose([0, 1], 4)
  _ = desk.propose([0, 2], 5)
  expect desk.free == [0, 0, 0]
  expect desk.withdraw(first.number) is not none
  expect desk.withdraw(first.number) is none
  expect desk.free == [4, 4, 0] and desk.registry.left == [9, 4, 5]
}

test "a loop is closed, has one set of terms and uses each contract once" {
  contracts = book_of("AB1 BC1 CA1 CA1g")
  expect forms_loop(contracts, [1, 2, 0])
  broken = each<Legs>([], [0], [0, 1], [0, 2, 1], [0, 1, 3], [0, 1, 4], [0, 1, 2, 0, 1, 2])
  expect not forms_loop(contracts, broken)
}
