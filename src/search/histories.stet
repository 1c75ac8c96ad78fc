// The search's copy of the failed loops, sorted by contract. The list in ../failed_loops.stet says
// whether one loop has failed, but to steer round them, a contract has to go through all its own.
import ../proposal { Legs }

pub type Histories { pub readonly loops: List<Legs> = [], by_leg: Map<Size, History> = Map() }

type History {
  // The loops in the order that they failed, end to end. Each is turned to finish with this
  // contract, so a position in here stands for what's left of a loop.
  legs: List<u32> = [],
  backlog: List<Size> = [],  // Loops that aren't in `legs` yet, since most contracts never ask.
}

pub fn Histories.new() -> Histories { Histories {} }

pub fn Histories.add(edit self, legs: Legs) {
  for leg in legs {
    @by_leg.get_or_insert(leg, History {}).backlog.push(@loops.size)
  }

  @loops.push(legs)
}

pub fn Histories.has(self, first: Size) -> Bool { @by_leg.has(first) }

// Brings a contract's history up to date with the loops that have been added.
pub fn Histories.update(edit self, first: Size) {
  edit history = @by_leg.get(first) else panic("the contract has a history")
  for at in replace(edit history.backlog, []) {
    legs = @loops[at]
    start = legs.find(first) else panic("a contract lists only its own loops")
    for leg in legs[start + 1..] { history.legs.push(u32(leg)) }
    for leg in legs[..start + 1] { history.legs.push(u32(leg)) }
  }
}

// Returns a contract's whole history, as of its last update.
pub fn Histories.get(self, first: Size) -> [u32] {
  (@by_leg.get(first) else panic("the contract has a history")).legs
}
