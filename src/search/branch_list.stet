// Keeps a turn from finding a failed loop again. A new loop follows some failed ones for a while,
// perhaps only along its first contract, and then leaves them all. A branch is a path after which
// it could leave them, and this lists each one, as Yen's algorithm does.
import ./sales { Rank, Sale, Sales }

// A path, and where each of the failed loops that begin with it goes on, in the history.
data Branch { path: List<Sale>, failed: List<Size> }

pub type BranchList { waiting: Deque<Branch>, entered: Branch? = none }

// Returns none if no loop in the contract's history is in the way.
pub fn BranchList.of(first: Sale, history: [u32], ranks: [Rank]) -> BranchList? {
  failed = live_loops(history, first.leg, ranks)
  if failed.is_empty() { return none }

  var waiting = Deque<Branch>()
  waiting.push_back(Branch { path: [first], failed })
  BranchList { waiting }
}

// Returns the next branch's path, and hides the contracts that its failed loops go on by.
pub fn BranchList.enter_next(edit self, history: [u32], edit sales: Sales) -> List<Sale>? {
  if @entered.take() is some(parent) { @add_children(parent, history, sales) }
  branch = try @waiting.pop_front()
  sales.hide(branch.failed.map(at => Size(history[at])))
  path = copy branch.path
  @entered = branch
  path
}

fn BranchList.add_children(edit self, parent: Branch, history: [u32], sales: Sales) {
  for leg, places in parent.failed.group_by(at => history[at]) {
    if sales.by_leg[leg] is some(next) and next.buyer != parent.path[0].seller {
      @waiting.push_back(Branch {
        path: parent.path + [next],
        failed: places.map(at => Size(at + 1)),
      })
    }
  }
}

// Returns where each of the live loops begins. Those are the ones that a search for `first` would
// otherwise find again: every contract has free units, and has yet to have its turn.
fn live_loops(history: [u32], first: Size, ranks: [Rank]) -> List<Size> {
  rank = ranks[first]
  var starts = List<Size>(), start: Size = 0, lowest = rank
  for at, leg in history {
    if leg == first {
      if lowest == rank { starts.push(start) }
      (start, lowest) = (at + 1, rank)
    } else {
      lowest = min(lowest, ranks[leg])
    }
  }

  starts
}
