import ./helpers { Trade, book_from, book_of, every_loop, in_book_order }

fn loops_in(contracts: [Contract]) -> List<Loop> {
  candidates = List.filled_by(contracts.size, at => Size(at))
  Network.new(contracts).find_loops(candidates, contracts.map(contract => Int(contract.units)))
}

test "a loop is reduced by its smallest contract" {
  expect loops_in(book_of("AB9 CA6 BC4")) == [Loop { legs: [0, 2, 1], units: 4 }]
}

test "contracts with different terms or no way back form no loop" {
  expect loops_in(book_of(each("", "AB5 BA5g", "AB5 BC5 AC5"))).is_empty()
}

test "a contract takes its shortest loop first, and another with what's left" {
  expect loops_in(book_of("AB9 BC9 CA9 BA2"))
    == [Loop { legs: [0, 3], units: 2 }, Loop { legs: [0, 1, 2], units: 7 }]
}

test "only candidates are used, in their order" {
  network = Network.new(book_of("AB1 BA1 BA1 BA1"))
  expect network.find_loops([0, 3, 2], [1, 1, 1, 1]) == [Loop { legs: [0, 3], units: 1 }]
}

test "the loops are real, fit together and leave no other" (trades: [Trade; 16]) {
  contracts = book_from(trades)
  all = every_loop(contracts, _ => true)
  var left = contracts.map(contract => Int(contract.units))
  for found in loops_in(contracts) {
    expect all.has(in_book_order(found.legs))
    for leg in found.legs { left[leg] -= found.units }
  }

  expect left.all(units => units >= 0)
  expect every_loop(contracts, leg => left[leg] > 0).is_empty()
}
