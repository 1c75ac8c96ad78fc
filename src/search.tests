import ./helpers { Trade, book_from, book_of, every_loop, in_book_order }

fn loops_in(contracts: [Contract]) -> List<Legs> {
  candidates = List.filled_by(contracts.size, at => Size(at))
  Network.new(contracts).find_loops(candidates, contracts.map(contract => Int(contract.units)))
}

test "a loop is found once, with its contracts in order" {
  expect loops_in(book_of("AB9 CA6 BC4")) == [[0, 2, 1]]
}

test "contracts with different terms or no way back form no loop" {
  expect loops_in(book_of(each("", "AB5 BA5g", "AB5 BC5 AC5"))).is_empty()
}

test "a contract takes its shortest loop first, and another with what's left" {
  expect loops_in(book_of("AB9 BC9 CA9 BA2")) == [[0, 3], [0, 1, 2]]
}

test "only candidates are used, in their order" {
  network = Network.new(book_of("AB1 BA1 BA1 BA1"))
  expect network.find_loops([0, 3, 2], [1, 1, 1, 1]) == [[0, 3]]
}

test "the loops are real, fit together and leave no other" (trades: [Trade; 16]) {
  contracts = book_from(trades)
  all = every_loop(contracts, _ => true)
  var left = contracts.map(contract => Int(contract.units))
  for found in loops_in(contracts) {
    expect all.has(in_book_order(found))
    units = found.map(leg => left[leg]).min() else panic("a loop has contracts")
    expect units > 0
    for leg in found { left[leg] -= units }
  }

  expect every_loop(contracts, leg => left[leg] > 0).is_empty()
}

test "a loop that's ruled out gives way to one that shares all but one of its contracts" {
  var network = Network.new(book_of("AB1 BC1 CA1 CA1"))
  network.rule_out(each<Legs>([0, 1, 2], [2, 0, 1]))
  expect network.find_loops([0, 1, 2, 3], [1, 1, 1, 1]) == [[0, 1, 3]]

  network.rule_out([1, 3, 0])
  expect network.find_loops([0, 1, 2, 3], [1, 1, 1, 1]).is_empty()
}

test "a ruled-out loop doesn't lead through a contract that's no candidate" {
  var network = Network.new(book_of("AB1 BC1 CA1 CA1"))
  network.rule_out([0, 1, 2])
  expect network.find_loops([0, 2, 3], [1, 1, 1, 1]).is_empty()
}

test "ruling out what's found visits every loop exactly once" (trades: [Trade; 16]) {
  contracts = book_from(trades)
  candidates = List.filled_by(contracts.size, at => Size(at))
  var network = Network.new(contracts), visited = List<Legs>()
  loop {
    loops = network.find_loops(candidates, contracts.map(contract => Int(contract.units)))
    if loops.is_empty() { break }

    // These books are too small to be surveyed again at the usual cost.
    expect loops == network.find_loops(
      candidates,
      contracts.map(contract => Int(contract.units)),
      survey_cost: 0,
    )
    for legs in every_loop(contracts, _ => true) {
      expect network.is_ruled_out(legs) == visited.has(legs)
    }

    for found in loops {
      expect not visited.has(in_book_order(found))
      visited.push(in_book_order(found))
      network.rule_out(found)
    }
  }

  expect visited.sorted() == every_loop(contracts, _ => true).sorted()
}

test "one search leaves no loop but those that are ruled out" (
  trades: [Trade; 16],
  is_ruled_out: [Bool; 7],
) {
  contracts = book_from(trades)
  var network = Network.new(contracts), allowed = List<Legs>()
  for at, legs in every_loop(contracts, _ => true) {
    if is_ruled_out[at % 7] { network.rule_out(legs) } else { allowed.push(legs) }
  }

  var left = contracts.map(contract => Int(contract.units))
  for found in network.find_loops(List.filled_by(contracts.size, at => Size(at)), left) {
    expect allowed.has(in_book_order(found))
    units = found.map(leg => left[leg]).min() else panic("a loop has contracts")
    expect units > 0
    for leg in found { left[leg] -= units }
  }

  expect allowed.all(legs => legs.any(leg => left[leg] == 0))
}

// Says which loops are preferred, by listing all of them. `failed` is in the order of failure.
fn plain_search(
  contracts: [Contract],
  candidates: [Size],
  offered: [Int],
  failed: [Legs],
) -> List<Legs> {
  var free = List.filled_by(offered.size, leg => if candidates.has(leg) { offered[leg] } else { 0 })
  var found = List<Legs>()
  all = every_loop(contracts, leg => free[leg] > 0)
  for first in candidates {
    // Only the failed loops that could be made again have a bearing.
    blocked = failed
      .filter(legs => legs.has(first) and legs.all(leg => free[leg] > 0))
      .map(legs => beginning_at(first, legs))
    choices = all
      .filter(legs => legs.has(first) and not failed.any(other => in_book_order(other) == legs))
      .map(legs => beginning_at(first, legs))
    for legs in choices.sorted_by(choice => preference(choice, blocked, candidates)) {
      units = legs.map(leg => free[leg]).min() else panic("a loop has contracts")
      if units > 0 { found.push(legs) }
      for leg in legs { free[leg] -= units }
    }

    free[first] = 0
  }

  found
}

fn beginning_at(first: Size, legs: [Size]) -> Legs {
  at = legs.find(first) else panic("the loop has that contract")
  legs[at..] + legs[..at]
}

// The loop that parts soonest from the failed ones is best, then the one that follows the earliest
// of them, then the shortest, and then the one with the first candidates.
fn preference(legs: Legs, blocked: [Legs], candidates: [Size]) -> List<Int> {
  var followed = List<Int>()
  for size in 2..=legs.size {
    if blocked.find_where(other => other.first_items(size) == legs[..size]) is some(at) {
      followed.push(at)
    }
  }

  ranks = legs.map(leg => Int(candidates.find(leg) else panic("it's a candidate")))
  [Int(followed.size)] + followed + [Int(legs.size)] + ranks
}

test "the search prefers the same loops as the plain one" (trades: [Trade; 20], order: [u8; 20]) {
  contracts = book_from(trades)
  free = contracts.map(contract => Int(contract.units))
  var network = Network.new(contracts), failed = List<Legs>()
  for round in 0..12 {
    candidates = List
      .filled_by(contracts.size, at => Size(at))
      .filter(at => order[(at + round) % 20] % 8 != 7)
      .sorted_by(at => order[(at + 2 * round) % 20] % 3)
    loops = network.find_loops(candidates, free)
    expect loops == plain_search(contracts, candidates, free, failed)
    for legs in loops {
      network.rule_out(legs)
      failed.push(legs)
    }
  }
}
