// A faster way to go through a contract's branches. One that every loop needs has a turn for each
// proposal, so it can't go through its whole history each time. This is kept up to date for it
// instead, and offers the same branches as branch_list.stet does, in the same order.
import sorted { SortedSet }
import ./sales { Link, Rank, Sale, Sales, Shelf }

// A branch that's kept from one turn to the next. The first fork's path is just the contract
// itself, and each loop is named by the fork that completes it.
type Fork {
  parent: Size,
  leg: Size,
  depth: Size,
  end: Size,                                // The node that the path comes to.
  children: Map<Size, Size> = Map(),        // By their legs.
  live: SortedSet<Size> = SortedSet.new(),  // Its loops that a search would otherwise find again.
  // The sales from `end` that no live loop goes on by. They're only kept if there are none, or
  // they'd take long to work out. While the fork is entered, they're lent to the search's `Sales`.
  exits: Shelf? = none,
  is_open: Bool,         // Whether it may lead to a new loop in this turn.
  place: Place? = none,  // As it's listed in its parent's `waiting`.
  // The children that are open, or lead to one that is.
  waiting: SortedSet<Place> = SortedSet.new(),
}

// The depth of the nearest open fork, the child's earliest live loop, and the child.
type Place = (Size, Size, Size)

const root = 0

// A contract of the failed loops, and whether they can be live as far as it goes.
type Member { is_live: Bool, loops: List<Size> = [] }

pub type Forks {
  first: Sale,
  most_to_hide: Size,  // With more children than this, a fork keeps its exits.
  forks: List<Fork>,
  history_read: Size = 0,
  members: Map<Size, Member> = Map(),
  changed: Set<Size> = Set(),  // The members whose ranks have changed since the last turn.
  entered: Size = root,
  tried: List<Size> = [],                     // The forks that are closed just for this turn.
  with_exits: Map<Size, List<Size>> = Map(),  // The forks that keep their exits, by their ends.
}

pub fn Forks.new(first: Sale, most_to_hide: Size) -> Forks {
  fork = Fork { parent: root, leg: first.leg, depth: 0, end: first.buyer, is_open: true }
  Forks { first, most_to_hide, forks: [fork] }
}

pub fn Forks.note_rank(edit self, leg: Size) {
  if @members.has(leg) { @changed.add(leg) }
}

pub fn Forks.note_sale(edit self, sale: Sale, is_added: Bool) {
  keepers = copy (@with_exits.get(sale.seller) else return)
  for at in keepers {
    if not @is_followed(at, sale.leg) { @set_exit(at, sale, is_added) }
  }
}

// Returns how many loops the next turn has to review, because one of their contracts has come or
// gone. That's most of them, if it's another that many loops need.
pub fn Forks.reviews_due(edit self, ranks: [Rank]) -> Int {
  @changed.retain(leg => @members[leg].is_live != (ranks[leg] >= @first.rank))
  @changed.keys().sum(leg => @members[leg].loops.size)
}

// Works out which loops are live, as branch_list.stet does, but only from what has changed.
pub fn Forks.update<E>(
  edit self,
  history: [u32],
  links: [Link],
  ranks: [Rank],
  sales: Sales,
  pause: fn() fails E,
) fails E {
  for at in replace(edit @tried, []) { @set_open(at, true) }
  for leg in replace(edit @changed, Set()) {
    is_live = ranks[leg] >= @first.rank
    if replace(edit @members[leg].is_live, is_live) == is_live { continue }
    for whole in copy @members[leg].loops {
      pause()
      @review(whole, sales)
    }
  }

  var at: Size = root
  for leg in history[@history_read..] {
    if leg != @first.leg {
      at = @child(at, Size(leg), links[leg].buyer)
      continue
    }

    pause()
    for member in @path(at)[1..] {
      @members.get_or_insert(member, Member { is_live: ranks[member] >= @first.rank }).loops
        .push(at)
    }

    @review(at, sales)
    at = root
  }

  @history_read = history.size
}

// Adds the child if it's new.
fn Forks.child(edit self, parent: Size, leg: Size, end: Size) -> Size {
  if @forks[parent].children.get(leg) is some(at) { return at }

  @forks.push(Fork {
    parent,
    leg,
    depth: @forks[parent].depth + 1,
    end,
    is_open: end != @first.seller,
  })

  @forks[parent].children[leg] = @forks.size - 1
  @forks.size - 1
}

// Has each fork along a failed loop count it if it's live, and not otherwise.
fn Forks.review(edit self, whole: Size, sales: Sales) {
  is_live = @path(whole)[1..].all(leg => @members[leg].is_live)
  if @forks[whole].live.has(whole) == is_live { return }

  for at in @ancestry(whole) {
    edit fork = @forks[at]
    was_followed = not fork.live.is_empty()
    _ = if is_live { fork.live.add(whole) } else { fork.live.remove(whole) }
    if was_followed == fork.live.is_empty() and sales.by_leg[fork.leg] is some(sale) {
      @set_exit(@forks[at].parent, sale, is_added: was_followed)
    }
  }

  @relist(whole)
}

fn Forks.is_followed(self, at: Size, leg: Size) -> Bool {
  @forks[at].children.get(leg) is some(child) and not @forks[child].live.is_empty()
}

fn Forks.set_exit(edit self, at: Size, sale: Sale, is_added: Bool) {
  edit exits = @forks[at].exits else return
  if is_added { exits.add(sale) } else { exits.remove(sale, _ => false) }
  if is_added { @set_open(at, true) }
}

fn Forks.set_open(edit self, at: Size, is_open: Bool) {
  if replace(edit @forks[at].is_open, is_open) != is_open { @relist(at) }
}

// Puts right how this fork, and each on the way to it, is listed by its parent.
fn Forks.relist(edit self, changed: Size) {
  for at in @ancestry(changed) {
    place = @place(at)
    former = replace(edit @forks[at].place, place)
    if former == place { continue }

    edit parent = @forks[@forks[at].parent]
    if former is some(stale) { _ = parent.waiting.remove(stale) }
    if place is some(fresh) { _ = parent.waiting.add(fresh) }
  }
}

fn Forks.place(self, at: Size) -> Place? {
  fork = @forks[at]
  (if fork.is_open { fork.depth } else { (try fork.waiting.first()).0 }, try fork.live.first(), at)
}

// Returns this fork and those on the way to it, from last to first, but not the root.
fn Forks.ancestry(self, last: Size) -> List<Size> {
  var at = last
  List.filled_by(@forks[last].depth, _ => replace(edit at, @forks[at].parent))
}

fn Forks.path(self, at: Size) -> List<Size> {
  [@first.leg] + @ancestry(at).reversed().map(fork => @forks[fork].leg)
}

// Returns the open fork that comes first: the shallowest, and then the one on the earliest loops.
fn Forks.first_open(self) -> Size? {
  var at: Size = root
  for _ in 0..@forks.size {
    if @forks[at].is_open { break }
    at = (try @forks[at].waiting.first()).2
  }

  at
}

// Returns the next branch's path, and keeps walks off the contracts that live loops go on by.
pub fn Forks.enter_next(edit self, edit sales: Sales) -> List<Sale>? {
  for _ in 0..@forks.size {
    @entered = try @first_open()
    legs = @path(@entered)
    path = legs.filter_map(leg => sales.by_leg[leg])
    if path.size == legs.size {
      @block_followed(@entered, edit sales)
      return path
    }

    // One of the path's contracts has been dropped.
    @close(@entered, has_exit: true)
  }

  none
}

pub fn Forks.leave(edit self, edit sales: Sales) {
  has_exit = not sales.shelves[@forks[@entered].end].firsts.is_empty()
  sales.show()
  @forks[@entered].exits = sales.widen()
  @close(@entered, has_exit)
}

// If there are many contracts to hide, the fork keeps its exits from now on instead.
fn Forks.block_followed(edit self, at: Size, edit sales: Sales) {
  end = @forks[at].end
  if @forks[at].exits is none {
    followed = @forks[at].children.keys().filter(leg => @is_followed(at, leg))
    if @forks[at].children.size <= @most_to_hide {
      sales.hide(followed)
      return
    }

    var exits = copy sales.shelves[end]
    for sale in followed.filter_map(leg => sales.by_leg[leg]) { exits.remove(sale, _ => false) }
    @keep_exits(at, exits)
  }

  sales.narrow(end, @forks[at].exits.take() else panic("the fork keeps its exits"))
}

fn Forks.keep_exits(edit self, at: Size, take exits: Shelf) {
  @forks[at].exits = exits
  @with_exits.get_or_insert(@forks[at].end, []).push(at)
}

// Closes a fork that leads to no more loops. If it has no exit, it stays closed until it gets one.
fn Forks.close(edit self, at: Size, has_exit: Bool) {
  @set_open(at, false)
  if has_exit { @tried.push(at) } else if @forks[at].exits is none { @keep_exits(at, Shelf.new()) }
}
