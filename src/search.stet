// Finds loops among contracts that have free units. A run may search once for each proposal, so a
// search is told only what has changed, and builds on what the last one left.
import ./book { Contract, Terms }
import ./proposal { Legs }
import ./search/fork_cache { ForkCache }
import ./search/histories { Histories }
import ./search/pauses { pause_now_and_then }
import ./search/sales { Link, Sale, Sales, Shelf }
import ./search/supply { Offer, Refill, Supply }
import ./search/survey { Survey }
import ./search/tuning { Tuning }
import ./search/walk { Route, Walker }

// What has changed since the last search. At first, no contract is in play.
pub data News { offers: List<(Size, Offer)>, failed: List<Legs> = [] }

pub type Search {
  links: List<Link>,
  supply: Supply,
  sales: Sales,  // The contracts that may still be on a loop.
  histories: Histories = Histories.new(),
  fork_cache: ForkCache,
  walker: Walker,
  routes: Map<(Size, Size), Route> = Map(),  // By the seller and buyer of a loop's first contract.
  survey: Survey,
  loops: List<Legs> = [],
}

pub fn Search.new(contracts: [Contract], tuning: Tuning = Tuning {}) -> Search {
  var nodes = Map<(Text, Terms), Size>(), links = List<Link>()
  for contract in contracts {
    seller = node_for(edit nodes, contract.seller, contract.terms)
    buyer = node_for(edit nodes, contract.buyer, contract.terms)
    links.push(Link { seller, buyer })
  }

  Search {
    supply: Supply.new(links.size),
    sales: Sales.new(nodes.size, links.size),
    walker: Walker.new(nodes.size),
    survey: Survey.new(nodes.size, links.size, tuning),
    fork_cache: ForkCache.new(tuning),
    links,
  }
}

fn node_for(edit nodes: Map<(Text, Terms), Size>, firm: Text, terms: Terms) -> Size {
  next = nodes.size
  nodes.get_or_insert((firm, terms), next)
}

// Takes loops that haven't failed out of the free units, until none is left. The contracts with
// most tries left get the first choice, and then those earliest in the book. Each looks for a short
// loop, since that needs fewer consents. No amounts are returned, because more units may be free by
// the time that a loop is proposed.
//
// It calls `pause` often, to let other work be done. If that fails, no more searches can be made.
pub fn Search.find_loops<E>(edit self, news: News, pause: fn() fails E) -> List<Legs> fails E {
  // The last search left no loop, so a new one needs a contract that had nothing free then.
  var freed = @take_in(news, pause)
  var next_check = 1
  for turn in 1..=@links.size {
    first = @sales.first() else break
    @take_loops_through(first, pause)
    @finish_with(first.leg)
    @survey.note_turn()

    // A check may waste a walk, so they're made ever more seldom.
    if turn == next_check {
      if not @may_have_loop(edit freed, pause) { break }
      next_check *= 2
    }
  }

  @routes.clear()
  replace(edit @loops, [])
}

// A claim of this kind can't cover a pause that waits, so it's made of a search with none.
pub fn Search.find_loops_at_once(edit self, news: News) -> List<Legs> {
  claim terminates

  @find_loops(news, () => {})
}

// Returns the contracts that have free units again.
fn Search.take_in<E>(edit self, news: News, pause: fn() fails E) -> List<Size> fails E {
  for done, legs in news.failed {
    pause_now_and_then(done, pause)
    @histories.add(legs)
  }

  @fork_cache.drop_stale(@histories)
  Refill { changed, freed } = @supply.refill(news.offers, leg => @fork_cache.note_rank(leg), pause)
  if changed.any(leg => @supply.free[leg] > 0 and not @survey.covers(leg)) {
    @survey.cover_supply(@links, @supply, @walker.steps, pause)
    @restock(List.filled_by(@links.size, leg => Size(leg)), pause)
  } else {
    @restock(changed, pause)
  }

  freed
}

// As contracts are used up, others may come to be on no loop.
fn Search.survey_if_due<E>(edit self, pause: fn() fails E) fails E {
  if not @survey.is_due(@walker.steps) { return }
  @survey.cover_sales(@links, @sales, @walker.steps, pause)
  @restock(@sales.by_leg.filter_map(sale => sale?.leg), pause)
}

// Makes a sale of each of these contracts that may be on a loop, and of no other.
fn Search.restock<E>(edit self, legs: [Size], pause: fn() fails E) fails E {
  for done, leg in legs {
    pause_now_and_then(done, pause)
    Link { seller, buyer } = @links[leg]
    is_usable = @supply.free[leg] > 0 and @survey.may_be_on_loop(@links[leg])
    @stock(
      leg,
      if is_usable { Sale { rank: @supply.ranks[leg], leg, seller, buyer } } else { none },
    )
  }
}

fn Search.stock(edit self, leg: Size, sale: Sale?) {
  former = copy @sales.by_leg[leg]
  if former == sale { return }

  @sales.set(leg, sale)
  @fork_cache.note_sale(former, sale)
}

// Drops a contract that no more loops can use, until the next search.
fn Search.finish_with(edit self, leg: Size) {
  @stock(leg, none)
  @supply.touch(leg)
}

// Returns false if none of these contracts is on a loop, and drops those that it finds aren't.
fn Search.may_have_loop<E>(edit self, edit legs: List<Size>, pause: fn() fails E) -> Bool fails E {
  while legs.last() is some(leg) {
    decreases legs.size

    if @sales.by_leg[leg] is some(sale) {
      if @has_way_back(sale, pause) { return true }
      @finish_with(sale.leg)
    }

    legs.pop()
  }

  false
}

// The way back may make a loop that has failed.
fn Search.has_way_back<E>(edit self, sale: Sale, pause: fn() fails E) -> Bool fails E {
  var route = Route.new()
  @loop_along([sale], none, edit route, pause) is not none
}

fn Search.take_loops_through<E>(edit self, first: Sale, pause: fn() fails E) fails E {
  if not @sales.has_any_to(first.seller) or @sales.shelves[first.buyer].firsts.is_empty() { return }
  if @histories.has(first.leg) {
    @histories.update(first.leg)
    if @fork_cache.begin_turn(first, @histories.get(first.leg).size, @supply.ranks) {
      @take_loops_by_forks(first, pause)
      return
    }

    live = histories.live_loops(@histories.get(first.leg), first.leg, @supply.ranks)
    if not live.is_empty() {
      @take_loops_around(first, live, pause)
      return
    }
  }

  // Every contract between these two firms has the same ways back.
  pair = (first.seller, first.buyer)
  route = @take_loops_along([first], none, @routes.swap_remove(pair) else Route.new(), pause)
  if not route.is_blank() { @routes[pair] = route }
}

// A path, and where each of the failed loops that begin with it goes on, in the history.
data Branch { path: List<Sale>, failed: List<Size> }

// A new loop follows some failed ones for a while, perhaps only along `first`, and then leaves
// them all. This tries each place where it could leave them, as Yen's algorithm does. Free units
// only dwindle during a search, so no place needs a second visit.
fn Search.take_loops_around<E>(edit self, first: Sale, take failed: List<Size>, pause: fn() fails E)
    fails E {
  var branches = Deque<Branch>()
  branches.push_back(Branch { path: [first], failed })
  for _ in 0..@histories.get(first.leg).size {
    branch = branches.pop_front() else break
    history = @histories.get(first.leg)
    followed = branch.failed.map(at => Size(history[at]))
    loops_before = @loops.size
    @sales.hide(followed)
    @fork_cache.note_hidden_piles(first.leg, @sales.hidden_piles.size)
    _ = @take_loops_along(branch.path, none, Route.new(), pause)
    @sales.show(followed)
    if @loops.size > loops_before and not @has_way_back(first, pause) { return }

    for leg, places in branch.failed.group_by(at => @histories.get(first.leg)[at]) {
      if @sales.by_leg[leg] is some(next) and next.buyer != first.seller {
        branches.push_back(Branch {
          path: branch.path + [next],
          failed: places.map(at => Size(at + 1)),
        })
      }
    }
  }
}

// Does just what `take_loops_around` does.
fn Search.take_loops_by_forks<E>(edit self, first: Sale, pause: fn() fails E) fails E {
  if not @has_way_back(first, pause) { return }
  @fork_cache.forks_of(first.leg)
    .begin_turn(@histories.get(first.leg), @links, @supply.ranks, @sales, pause)
  for _ in 0..@fork_cache.forks_of(first.leg).size() {
    fork = @fork_cache.forks_of(first.leg).next() else break
    legs = @fork_cache.forks_of(first.leg).path(fork)
    path = legs.filter_map(leg => @sales.by_leg[leg])
    loops_before = @loops.size
    var has_exit = true
    if path.size == legs.size {
      followed = @fork_cache.forks_of(first.leg).prepare(fork, @sales)
      @sales.hide(followed)
      _ = @take_loops_along(path, fork, Route.new(), pause)
      has_exit = not exits(@sales, @fork_cache, path, fork).firsts.is_empty()
      @sales.show(followed)
    }

    @fork_cache.forks_of(first.leg).close(fork, has_exit)
    if @loops.size > loops_before and not @has_way_back(first, pause) { return }
  }
}

// Returns the sales that a walk may go on by, from a path that may be a fork's.
fn exits(sales: Sales, cache: ForkCache, path: [Sale], fork: Size?) -> read Shelf {
  if fork is some(at) and cache.forks_of(path[0].leg).exits(at) is some(kept) { return kept }
  sales.shelves[path[path.size - 1].buyer]
}

// Returns the route, with what these walks have added to it.
fn Search.take_loops_along<E>(
  edit self,
  path: [Sale],
  fork: Size?,
  take route: Route,
  pause: fn() fails E,
) -> Route fails E {
  first = path[0].leg
  while @loop_along(path, fork, edit route, pause) is some(legs) {
    decreases @supply.free[first]

    @use_up(legs)
    @loops.push(legs)
  }

  route
}

fn Search.loop_along<E>(
  edit self,
  path: [Sale],
  fork: Size?,
  edit route: Route,
  pause: fn() fails E,
) -> Legs? fails E {
  claim @supply.free == old @supply.free
  claim if succeeds and result is some(legs) { legs.has(path[0].leg) }

  pause()
  @survey_if_due(pause)
  if path.any(sale => @sales.by_leg[sale.leg] is none) { return none }
  path.map(sale => sale.leg)
    + try @walker.close(@sales, path, exits(@sales, @fork_cache, path, fork), edit route)
}

fn Search.use_up(edit self, legs: [Size]) {
  claim every leg in legs {
    0 < (old @supply.free)[leg] and @supply.free[leg] < (old @supply.free)[leg]
  }

  @supply.use_up(legs)
  for leg in legs {
    if @supply.free[leg] == 0 {
      @fork_cache.note_rank(leg)
      @stock(leg, none)
    }
  }
}
