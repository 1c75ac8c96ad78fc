// The loops that have failed, and aren't to be proposed again. This is the negotiation's list,
// which has the last word on that.
//
// The search keeps its own copy, in search/histories.stet. It can't read this one, since replies
// add to this in the middle of a search, and it needs the loops sorted by contract.
import ./proposal { Legs }

pub type FailedLoops {
  // In the order that they failed. Each begins at its first contract in the book.
  pub readonly loops: Set<Legs> = Set(),
  is_on_any: List<Bool>,  // For each contract. This saves looking most loops up.
}

pub spec fn FailedLoops.includes(self, legs: [Size]) -> Bool {
  any listed in @loops { is_same_loop(listed, legs) }
}

// The two differ at most in where they begin.
spec fn is_same_loop(turned: [Size], legs: [Size]) -> Bool {
  any start in 0..=legs.size { turned == legs[start..] + legs[..start] }
}

pub spec fn extends(later: [Legs], earlier: [Legs]) -> Bool {
  earlier.size <= later.size and every at, legs in earlier { later[at] == legs }
}

pub fn FailedLoops.new(leg_count: Size) -> FailedLoops {
  FailedLoops { is_on_any: List.filled(leg_count, false) }
}

// Each of the loop's contracts can still be in others. Returns false if it had failed already.
pub fn FailedLoops.add(edit self, legs: [Size]) -> ignorable Bool {
  claim @includes(legs) and extends(@loops.keys(), old @loops.keys())

  for leg in legs { @is_on_any[leg] = true }
  @loops.add(in_book_order(legs))
}

pub fn FailedLoops.has(self, legs: [Size]) -> Bool {
  legs.all(leg => @is_on_any[leg]) and @loops.has(in_book_order(legs))
}

// Returns the loops that failed after the first `count`.
pub fn FailedLoops.after(self, count: Size) -> List<Legs> {
  proved require count <= @loops.size
  claim result == @loops.keys()[count..]

  List.filled_by(@loops.size - count, at => copy @loops.key_at(count + at))
}

fn in_book_order(legs: [Size]) -> Legs {
  claim is_same_loop(result, legs)

  start = legs.find_min_by(leg => leg) else 0
  legs[start..] + legs[..start]
}
