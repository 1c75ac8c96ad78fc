// The failed loops through each contract, kept so that it can go through them quickly.
import ./proposal { Legs }

pub type Failures { loops: List<Legs> = [], by_leg: Map<Size, History> = Map() }

pub type History {
  // The loops in the order that they failed, end to end. Each is turned to finish with this
  // contract, so a position in here stands for what's left of a loop.
  pub readonly legs: List<u32> = [],
  unread: List<Size> = [],  // Loops that aren't in `legs` yet, since most contracts never ask.
}

pub fn Failures.new() -> Failures { Failures {} }

pub fn Failures.add(edit self, legs: Legs) {
  for leg in legs {
    @by_leg.get_or_insert(leg, History {}).unread.push(@loops.size)
  }

  @loops.push(legs)
}

// Brings a contract's history up to date. Returns false if it has none.
pub fn Failures.read(edit self, first: Size) -> Bool {
  edit history = @by_leg.get(first) else return false
  for at in replace(edit history.unread, []) {
    legs = @loops[at]
    start = legs.find(first) else panic("a contract lists only its own loops")
    for leg in legs[start + 1..] { history.legs.push(u32(leg)) }
    for leg in legs[..start + 1] { history.legs.push(u32(leg)) }
  }

  true
}

pub fn Failures.legs_after(self, first: Size) -> [u32] {
  (@by_leg.get(first) else panic("the contract has a history")).legs
}

// Returns where each of the live loops begins. Those are the ones that a search for `first` would
// otherwise find again: every contract has free units, and has yet to have its turn.
pub fn live_loops(legs: [u32], first: Size, ranks: [Int]) -> List<Size> {
  rank = ranks[first]
  var starts = List<Size>(), start: Size = 0, lowest = rank
  for at, leg in legs {
    if leg == first {
      if lowest == rank { starts.push(start) }
      (start, lowest) = (at + 1, rank)
    } else {
      lowest = min(lowest, ranks[leg])
    }
  }

  starts
}
