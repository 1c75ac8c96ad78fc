// The loops that have failed, and aren't to be proposed again.
import ./proposal { Legs }

pub type RuledOut {
  pub readonly loops: Set<Legs> = Set(),  // Each begins at its first contract in the book.
  is_on_any: List<Bool>,                  // For each contract. This saves looking most loops up.
}

pub fn RuledOut.new(leg_count: Size) -> RuledOut {
  RuledOut { is_on_any: List.filled(leg_count, false) }
}

// Each of the loop's contracts can still be in others. Returns false if it was ruled out already.
pub fn RuledOut.add(edit self, legs: [Size]) -> Bool {
  for leg in legs { @is_on_any[leg] = true }
  @loops.add(in_book_order(legs))
}

pub fn RuledOut.has(self, legs: [Size]) -> Bool {
  legs.all(leg => @is_on_any[leg]) and @loops.has(in_book_order(legs))
}

fn in_book_order(legs: [Size]) -> Legs {
  start = legs.find_min_by(leg => leg) else 0
  legs[start..] + legs[..start]
}
