import ./helpers { Trade, book_from, book_of, every_loop, in_book_order }

fn loops_in(contracts: [Contract]) -> List<Legs> {
  candidates = List.filled_by(contracts.size, at => Size(at))
  Network.new(contracts).find_loops(candidates, contracts.map(contract => Int(contract.units)))
}

test "a loop is found once, with its contracts in order" {
  expect loops_in(book_of("AB9 CA6 BC4")) == [[0, 2, 1]]
}

test "contracts with different terms or no way back form no loop" {
  expect loops_in(book_of(each("", "AB5 BA5g", "AB5 BC5 AC5"))).is_empty()
}

test "a contract takes its shortest loop first, and another with what's left" {
  expect loops_in(book_of("AB9 BC9 CA9 BA2")) == [[0, 3], [0, 1, 2]]
}

test "only candidates are used, in their order" {
  network = Network.new(book_of("AB1 BA1 BA1 BA1"))
  expect network.find_loops([0, 3, 2], [1, 1, 1, 1]) == [[0, 3]]
}

test "the loops are real, fit together and leave no other" (trades: [Trade; 16]) {
  contracts = book_from(trades)
  all = every_loop(contracts, _ => true)
  var left = contracts.map(contract => Int(contract.units))
  for found in loops_in(contracts) {
    expect all.has(in_book_order(found))
    units = found.map(leg => left[leg]).min() else panic("a loop has contracts")
    expect units > 0
    for leg in found { left[leg] -= units }
  }

  expect every_loop(contracts, leg => left[leg] > 0).is_empty()
}

test "a loop that's ruled out gives way to one that shares all but one of its contracts" {
  var network = Network.new(book_of("AB1 BC1 CA1 CA1"))
  network.rule_out(each<Legs>([0, 1, 2], [2, 0, 1]))
  expect network.find_loops([0, 1, 2, 3], [1, 1, 1, 1]) == [[0, 1, 3]]

  network.rule_out([1, 3, 0])
  expect network.find_loops([0, 1, 2, 3], [1, 1, 1, 1]).is_empty()
}

test "a ruled-out loop doesn't lead through a contract that's no candidate" {
  var network = Network.new(book_of("AB1 BC1 CA1 CA1"))
  network.rule_out([0, 1, 2])
  expect network.find_loops([0, 2, 3], [1, 1, 1, 1]).is_empty()
}

test "ruling out what's found visits every loop exactly once" (trades: [Trade; 16]) {
  contracts = book_from(trades)
  candidates = List.filled_by(contracts.size, at => Size(at))
  var network = Network.new(contracts), visited = List<Legs>()
  loop {
    loops = network.find_loops(candidates, contracts.map(contract => Int(contract.units)))
    if loops.is_empty() { break }

    // These books are too small to be surveyed again at the usual cost.
    expect loops == network.find_loops(
      candidates,
      contracts.map(contract => Int(contract.units)),
      survey_cost: 0,
    )
    for legs in every_loop(contracts, _ => true) {
      expect network.is_ruled_out(legs) == visited.has(legs)
    }

    for found in loops {
      expect not visited.has(in_book_order(found))
      visited.push(in_book_order(found))
      network.rule_out(found)
    }
  }

  expect visited.sorted() == every_loop(contracts, _ => true).sorted()
}

test "one search leaves no loop but those that are ruled out" (
  trades: [Trade; 16],
  is_ruled_out: [Bool; 7],
) {
  contracts = book_from(trades)
  var network = Network.new(contracts), allowed = List<Legs>()
  for at, legs in every_loop(contracts, _ => true) {
    if is_ruled_out[at % 7] { network.rule_out(legs) } else { allowed.push(legs) }
  }

  var left = contracts.map(contract => Int(contract.units))
  for found in network.find_loops(List.filled_by(contracts.size, at => Size(at)), left) {
    expect allowed.has(in_book_order(found))
    units = found.map(leg => left[leg]).min() else panic("a loop has contracts")
    expect units > 0
    for leg in found { left[leg] -= units }
  }

  expect allowed.all(legs => legs.any(leg => left[leg] == 0))
}
