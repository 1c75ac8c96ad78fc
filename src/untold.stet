// What has changed since the last search for loops, which the next one has to be told.

type Changed = every_contract | only(Set<Size>)

fn Changed.add(edit self, legs: [Size]) {
  if edit self is :only(changed) { changed.extend(legs) }
}

pub type Untold {
  // Whether a change could make room for a loop, or drop one that was found.
  pub readonly calls_for_search: Bool = true,
  changed: Changed = :every_contract,    // The contracts whose offers may have changed.
  pub readonly failures_told: Size = 0,  // The loops that failed after so many are news.
}

pub fn Untold.new() -> Untold { Untold {} }

pub spec fn Untold.has_change_to(self, at: Int) -> Bool {
  @changed is not :only(legs) or legs.has(at)
}

// Units of these contracts were held or submitted, which makes room for no loop.
pub fn Untold.note_taken(edit self, legs: [Size]) { @changed.add(legs) }

pub fn Untold.note_freed(edit self, legs: [Size]) {
  @changed.add(legs)
  @calls_for_search = true
}

// A firm has fallen silent or come back. Nothing lists its contracts, so all count as changed.
pub fn Untold.note_change_to_all(edit self) {
  @changed = :every_contract
  @calls_for_search = true
}

pub fn Untold.changed_legs(self, leg_count: Size) -> List<Size> {
  match @changed {
    :every_contract => List.filled_by(leg_count, at => Size(at))
    :only(legs) => legs.keys()
  }
}

// Notes that the search has been told everything, including this many failed loops.
pub fn Untold.clear(edit self, failures: Size) {
  @failures_told = failures
  @changed = :only(Set())
  @calls_for_search = false
}
