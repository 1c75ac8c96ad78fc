import ./failed_loops { FailedLoops }
import ./helpers { Trade, book_from, book_of, every_loop, in_book_order }

// Offers all of every contract.
fn whole(contracts: [Contract]) -> List<(Size, Offer)> {
  List.filled_by(contracts.size, at => (Size(at), Offer { free: contracts[at].units }))
}

fn Search.tell(edit self, offers: List<(Size, Offer)>, failed: List<Legs> = []) -> List<Legs> {
  @find_loops_at_once(News { offers, failed })
}

fn loops_in(contracts: [Contract], failed: List<Legs> = []) -> List<Legs> {
  var search = Search.new(contracts)
  search.tell(whole(contracts), failed)
}

test "a loop is found once, with its contracts in order" {
  expect loops_in(book_of("AB9 CA6 BC4")) == [[0, 2, 1]]
}

test "contracts with different terms or no way back form no loop" {
  expect loops_in(book_of(each("", "AB5 BA5g", "AB5 BC5 AC5"))).is_empty()
}

test "a contract takes its shortest loop first, and another with what's left" {
  expect loops_in(book_of("AB9 BC9 CA9 BA2")) == [[0, 3], [0, 1, 2]]
}

test "only what's offered is used, and first the contracts with most tries left" {
  var search = Search.new(book_of("AB1 BA1 BA1 BA1"))
  expect search.tell([
    (0, Offer { free: 1 }),
    (2, Offer { free: 1, tries_used: 1 }),
    (3, Offer { free: 1 }),
  ]) == [[0, 3]]
}

test "the loops are real, fit together and leave no other" (trades: [Trade; 16]) {
  contracts = book_from(trades)
  all = every_loop(contracts, _ => true)
  var left = contracts.map(contract => Int(contract.units))
  for found in loops_in(contracts) {
    expect all.has(in_book_order(found))
    units = found.map(leg => left[leg]).min() else panic("a loop has contracts")
    expect units > 0
    for leg in found { left[leg] -= units }
  }

  expect every_loop(contracts, leg => left[leg] > 0).is_empty()
}

test "a loop that's ruled out gives way to one that shares all but one of its contracts" {
  contracts = book_of("AB1 BC1 CA1 CA1")
  var search = Search.new(contracts)
  expect search.tell(whole(contracts), [each<Legs>([0, 1, 2], [2, 0, 1])]) == [[0, 1, 3]]
  expect search.tell([], [[1, 3, 0]]).is_empty()
}

test "a ruled-out loop doesn't lead through a contract that isn't offered" {
  contracts = book_of("AB1 BC1 CA1 CA1")
  var search = Search.new(contracts)
  expect search.tell(whole(contracts).filter(pair => pair.0 != 1), [[0, 1, 2]]).is_empty()
}

test "ruling out what's found visits every loop exactly once" (trades: [Trade; 16]) {
  contracts = book_from(trades)
  var search = Search.new(contracts)
  var marked = FailedLoops.new(contracts.size)
  var visited = List<Legs>()

  // These books are too small to be surveyed again at the usual cost.
  var eager = Search.new(contracts, Tuning { survey_cost: 0 }), loops = List<Legs>()
  loop {
    failed = copy loops
    loops = search.tell(whole(contracts), failed)
    if loops.is_empty() { break }

    expect loops == eager.tell(whole(contracts), failed)
    for legs in every_loop(contracts, _ => true) { expect marked.has(legs) == visited.has(legs) }

    for found in loops {
      expect not visited.has(in_book_order(found)) and marked.add(found)
      visited.push(in_book_order(found))
    }
  }

  expect visited.sorted() == every_loop(contracts, _ => true).sorted()
}

test "one search leaves no loop but those that are ruled out" (
  trades: [Trade; 16],
  is_ruled_out: [Bool; 7],
) {
  contracts = book_from(trades)
  var failed = List<Legs>(), allowed = List<Legs>()
  for at, legs in every_loop(contracts, _ => true) {
    if is_ruled_out[at % 7] { failed.push(legs) } else { allowed.push(legs) }
  }

  var left = contracts.map(contract => Int(contract.units))
  for found in loops_in(contracts, failed) {
    expect allowed.has(in_book_order(found))
    units = found.map(leg => left[leg]).min() else panic("a loop has contracts")
    expect units > 0
    for leg in found { left[leg] -= units }
  }

  expect allowed.all(legs => legs.any(leg => left[leg] == 0))
}

// Says which loops are preferred, by listing all of them. `failed` is in the order of failure.
fn plain_search(
  contracts: [Contract],
  candidates: [Size],
  offered: [Int],
  failed: [Legs],
) -> List<Legs> {
  var free = List.filled_by(offered.size, leg => if candidates.has(leg) { offered[leg] } else { 0 })
  var found = List<Legs>()
  all = every_loop(contracts, leg => free[leg] > 0)
  for first in candidates {
    // Only the failed loops that could be made again have a bearing.
    blocked = failed
      .filter(legs => legs.has(first) and legs.all(leg => free[leg] > 0))
      .map(legs => beginning_at(first, legs))
    choices = all
      .filter(legs => legs.has(first) and not failed.any(other => in_book_order(other) == legs))
      .map(legs => beginning_at(first, legs))
    for legs in choices.sorted_by(choice => preference(choice, blocked, candidates)) {
      units = legs.map(leg => free[leg]).min() else panic("a loop has contracts")
      if units > 0 { found.push(legs) }
      for leg in legs { free[leg] -= units }
    }

    free[first] = 0
  }

  found
}

fn beginning_at(first: Size, legs: [Size]) -> Legs {
  at = legs.find(first) else panic("the loop has that contract")
  legs[at..] + legs[..at]
}

// The loop that parts soonest from the failed ones is best, then the one that follows the earliest
// of them, then the shortest, and then the one with the first candidates.
fn preference(legs: Legs, blocked: [Legs], candidates: [Size]) -> List<Int> {
  var followed = List<Int>()
  for size in 2..=legs.size {
    if blocked.find_where(other => other.first_items(size) == legs[..size]) is some(at) {
      followed.push(at)
    }
  }

  ranks = legs.map(leg => Int(candidates.find(leg) else panic("it's a candidate")))
  [Int(followed.size)] + followed + [Int(legs.size)] + ranks
}

data Change { leg: u8, free: u8, is_held: Bool, tries_used: u8 }

// Each round, most of the loops that were found fail, and a few contracts change.
fn compare_with_plain(take search: Search, contracts: [Contract], rounds: [[Change; 2]]) {
  var offers = whole(contracts).map(pair => pair.1), failed = List<Legs>()
  var news = News { offers: whole(contracts) }
  for round, changes in rounds {
    candidates =
      List.filled_by(contracts.size, at => Size(at)).sorted_by(at => offers[at].tries_used)
    loops = search.find_loops_at_once(news)
    expect loops == plain_search(contracts, candidates, offers.map(offer => offer.free), failed)

    news = News { offers: [], failed: if round % 4 == 3 { loops.first_items(1) } else { loops } }
    failed += news.failed
    for change in changes {
      leg = Size(Int(change.leg) % contracts.size)
      offers[leg] = Offer {
        free: Int(change.free % 4),
        is_held: change.is_held,
        tries_used: Size(change.tries_used % 3),
      }

      news.offers.push((leg, offers[leg]))
    }
  }
}

test "whatever changes, each search prefers the same loops as the plain one" (
  trades: [Trade; 20],
  rounds: [[Change; 2]; 16],
) {
  contracts = book_from(trades)
  if contracts.is_empty() { return }

  // These books are too small for surveys, forks and kept exits, unless they're made to seem cheap.
  tuning = each(
    Tuning {},
    Tuning { survey_cost: 0, change_cost: 0, review_cost: 0, quiet_turns_before_forks: 1 },
    Tuning { change_cost: 0, review_cost: 4, quiet_turns_before_forks: 1, most_to_hide: 1 },
  )

  compare_with_plain(Search.new(contracts, tuning), contracts, rounds)
}

test "a search pauses all through a large book, and stops if a pause fails" {
  contracts = book_of("AB1 BA1 ".repeat(1000))
  var search = Search.new(contracts), pauses = 0
  expect search.find_loops(News { offers: whole(contracts) }, () => { pauses += 1 }).size == 1000
  expect pauses > 1000

  var left = each(1, 10, 500)
  expect search.find_loops(News { offers: [] }, () => {
    left -= 1
    if left == 0 { fail Enough {} }
  }) fails Enough {}
}

data Enough {}
