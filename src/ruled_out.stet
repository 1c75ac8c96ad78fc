// The loops that have failed, and aren't to be proposed again.
import ./proposal { Legs }

pub type RuledOut {
  pub readonly loops: Set<Legs> = Set(),  // Each begins at its first contract in the book.
  pub readonly counts: List<Int>,  // For each contract, how many proposals for it have failed.
}

pub fn RuledOut.new(leg_count: Size) -> RuledOut { RuledOut { counts: List.filled(leg_count, 0) } }

// Each of the loop's contracts can still be in others. Returns false if it was ruled out already.
pub fn RuledOut.add(edit self, legs: [Size]) -> Bool {
  for leg in legs { @counts[leg] += 1 }
  @loops.add(in_book_order(legs))
}

pub fn RuledOut.has(self, legs: [Size]) -> Bool {
  legs.all(leg => @counts[leg] > 0) and @loops.has(in_book_order(legs))
}

fn in_book_order(legs: [Size]) -> Legs {
  start = legs.find_min_by(leg => leg) else 0
  legs[start..] + legs[..start]
}
