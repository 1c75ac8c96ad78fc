// Finds loops among contracts that have free units. A run may search once for each proposal, so a
// search is told only what has changed, and builds on what the last one left.
//
// Each contract has a turn, in order of rank. It takes loops through itself until there are no
// more, and is then dropped. These modules in search/ decide which loops those are:
// - supply has each contract's free units and rank, and histories has its failed loops.
// - sales is the graph. A sale is a contract that may still be on a loop, a shelf has one seller's
//   sales, and a pile has those on a shelf that go to one buyer.
// - walk closes a path into a loop, by the shortest way back.
// - branch_list gives the paths from which a walk can't find a failed loop again.
//
// The rest is only for speed, and `plain_search` in search.tests finds the same loops without it:
// - A walk is shown just the first sale of each pile.
// - A route, in walk, remembers where earlier walks between the same two firms led nowhere.
// - A survey drops the contracts that are on no loop.
// - Forks keep a contract's branches from one turn to the next, and fork_cache says who gets them.
import ./book { Contract, Terms }
import ./proposal { Legs }
import ./search/branch_list { BranchList }
import ./search/fork_cache { ForkCache }
import ./search/histories { Histories }
import ./search/pauses { pause_now_and_then }
import ./search/sales { Link, Sale, Sales }
import ./search/supply { Offer, Refill, Supply, has_offers, is_all_free }
import ./search/survey { Survey }
import ./search/tuning { Tuning }
import ./search/walk { Route, Walker }

// What has changed since the last search. At first, no contract is in play.
pub data News { offers: List<(Size, Offer)>, failed: List<Legs> = [] }

pub type Search {
  links: List<Link>,  // Every contract in the book.
  supply: Supply,
  histories: Histories = Histories.new(),
  sales: Sales,
  walker: Walker,
  routes: Map<(Size, Size), Route> = Map(),  // By the seller and buyer of a loop's first contract.
  survey: Survey,
  fork_cache: ForkCache,
  loops: List<Legs> = [],  // Those that this search has found.
}
  // What it has been told changes only when it takes in news.
  claim every method except [find_loops, find_loops_at_once, take_in] {
    @supply.offers == old @supply.offers and @histories.loops == old @histories.loops
  }

spec fn has_taken_in(before: Search, news: News, after: Search) -> Bool {
  has_offers(before.supply, news.offers, after.supply)
    and is_all_free(after.supply)
    and after.histories.loops == before.histories.loops + news.failed
}

pub fn Search.new(contracts: [Contract], tuning: Tuning = Tuning {}) -> Search {
  claim result.histories.loops.is_empty()
  claim every offer in result.supply.offers { offer.free == 0 }

  var nodes = Map<(Text, Terms), Size>(), links = List<Link>()
  for contract in contracts {
    seller = node_for(edit nodes, contract.seller, contract.terms)
    buyer = node_for(edit nodes, contract.buyer, contract.terms)
    links.push(Link { seller, buyer })
  }

  Search {
    supply: Supply.new(links.size),
    sales: Sales.new(nodes.size, links.size),
    walker: Walker.new(nodes.size),
    survey: Survey.new(nodes.size, links.size, tuning),
    fork_cache: ForkCache.new(tuning),
    links,
  }
}

fn node_for(edit nodes: Map<(Text, Terms), Size>, firm: Text, terms: Terms) -> Size {
  next = nodes.size
  nodes.get_or_insert((firm, terms), next)
}

// Takes loops that haven't failed out of the free units, until none is left. Short loops are
// preferred, since they need fewer consents. No amounts are returned, because more units may be
// free by the time that a loop is proposed.
//
// It calls `pause` often, to let other work be done. If that fails, no more searches can be made.
pub fn Search.find_loops<E>(edit self, news: News, pause: fn() fails E) -> List<Legs> fails E {
  // It starts from just the free units that it has been told of, and from every failed loop.
  claim before Search.take_turns(started) { has_taken_in(old self, news, started) }

  // It remembers those for the next search.
  claim if succeeds {
    has_offers(old @supply, news.offers, @supply)
      and @histories.loops == old @histories.loops + news.failed
  }

  freed = @take_in(news, pause)
  @take_turns(freed, pause)
  @routes.clear()
  replace(edit @loops, [])
}

// A claim of this kind can't cover a pause that waits, so it's made of a search with none.
pub fn Search.find_loops_at_once(edit self, news: News) -> List<Legs> {
  claim terminates

  @find_loops(news, () => {})
}

// Returns the contracts that have free units again.
fn Search.take_in<E>(edit self, news: News, pause: fn() fails E) -> List<Size> fails E {
  claim if succeeds { has_taken_in(old self, news, self) }

  for done, legs in news.failed {
    invariant @histories.loops == old @histories.loops + news.failed[..done]

    pause_now_and_then(done, pause)
    @histories.add(legs)
  }

  @fork_cache.drop_stale(@histories)
  Refill { changed, freed } = @supply.refill(news.offers, leg => @fork_cache.note_rank(leg), pause)
  if changed.any(leg => @supply.free[leg] > 0 and not @survey.covers(leg)) {
    @survey.cover_supply(@links, @supply, @walker.steps, pause)
    @restock(List.filled_by(@links.size, leg => Size(leg)), pause)
  } else {
    @restock(changed, pause)
  }

  freed
}

// As contracts are used up, others may come to be on no loop.
fn Search.survey_if_due<E>(edit self, pause: fn() fails E) fails E {
  if not @survey.is_due(@walker.steps) { return }
  @survey.cover_sales(@links, @sales, @walker.steps, pause)
  @restock(@sales.by_leg.filter_map(sale => sale?.leg), pause)
}

// Makes a sale of each of these contracts that may be on a loop, and of no other.
fn Search.restock<E>(edit self, legs: [Size], pause: fn() fails E) fails E {
  for done, leg in legs {
    pause_now_and_then(done, pause)
    Link { seller, buyer } = @links[leg]
    is_usable = @supply.free[leg] > 0 and @survey.may_be_on_loop(@links[leg])
    rank = @supply.ranks[leg]
    @stock(leg, if is_usable { Sale { rank, leg, seller, buyer } } else { none })
  }
}

fn Search.stock(edit self, leg: Size, sale: Sale?) {
  former = copy @sales.by_leg[leg]
  if former == sale { return }

  @sales.set(leg, sale)
  @fork_cache.note_sale(former, sale)
}

// The last search left no loop, so a new one needs one of the `freed` contracts, which had nothing
// free then. Once none of those is on a loop, the other contracts can do without their turns.
fn Search.take_turns<E>(edit self, take freed: List<Size>, pause: fn() fails E) fails E {
  var next_check = 1
  for turn in 1..=@links.size {
    first = @sales.first() else break
    @take_loops_through(first, pause)
    @finish_with(first.leg)
    @survey.note_turn()

    // A check may waste a walk, so they're made ever more seldom.
    if turn == next_check {
      @drop_until_loop(edit freed, pause)
      if freed.is_empty() { break }
      next_check *= 2
    }
  }
}

// Drops a contract that no more loops can use, until the next search.
fn Search.finish_with(edit self, leg: Size) {
  @stock(leg, none)
  @supply.touch(leg)
}

// Drops contracts from the end of this list, and from the search, until it finds one on a loop.
fn Search.drop_until_loop<E>(edit self, edit legs: List<Size>, pause: fn() fails E) fails E {
  while legs.last() is some(leg) {
    decreases legs.size

    if @sales.by_leg[leg] is some(sale) {
      if @has_way_back(sale, pause) { return }
      @finish_with(sale.leg)
    }

    legs.pop()
  }
}

// The way back may make a loop that has failed.
fn Search.has_way_back<E>(edit self, sale: Sale, pause: fn() fails E) -> Bool fails E {
  var route = Route.new()
  @loop_along([sale], edit route, pause) is not none
}

fn Search.take_loops_through<E>(edit self, first: Sale, pause: fn() fails E) fails E {
  if not @sales.has_any_to(first.seller) or @sales.shelves[first.buyer].firsts.is_empty() { return }
  if @histories.has(first.leg) {
    @histories.update(first.leg)
    if @fork_cache.begin_turn(first, @histories.get(first.leg).size, @supply.ranks) {
      // The forks needn't be updated while there's no loop to find.
      if not @has_way_back(first, pause) { return }
      @fork_cache.forks_of(first.leg)
        .update(@histories.get(first.leg), @links, @supply.ranks, @sales, pause)
      @take_loops_around(first, :forks, pause)
      return
    }

    if BranchList.of(first, @histories.get(first.leg), @supply.ranks) is some(list) {
      @take_loops_around(first, :listed(list), pause)
      return
    }
  }

  // Every contract between these two firms has the same ways back.
  pair = (first.seller, first.buyer)
  route = @take_loops_along([first], @routes.swap_remove(pair) else Route.new(), pause)
  if not route.is_blank() { @routes[pair] = route }
}

// Where a turn gets its branches from. Both give the same ones, in the same order.
type Branches = listed(BranchList) | forks

// Takes the loops that leave the failed ones at each branch in turn. Free units only dwindle during
// a search, so no branch needs a second visit, and a history has no more branches than entries.
fn Search.take_loops_around<E>(edit self, first: Sale, take branches: Branches, pause: fn() fails E)
    fails E {
  for _ in 0..@histories.get(first.leg).size {
    path = @enter_next_branch(first.leg, edit branches) else break
    loops_before = @loops.size
    _ = @take_loops_along(path, Route.new(), pause)
    @leave_branch(first.leg, branches)
    if @loops.size > loops_before and not @has_way_back(first, pause) { return }
  }
}

// Returns the branch's path. Until it's left, no walk can follow a failed loop any further.
fn Search.enter_next_branch(edit self, first: Size, edit branches: Branches) -> List<Sale>? {
  match edit branches {
    :listed(list) => list.enter_next(@histories.get(first), edit @sales)
    :forks => @fork_cache.forks_of(first).enter_next(edit @sales)
  }
}

fn Search.leave_branch(edit self, first: Size, branches: Branches) {
  match branches {
    :listed(_) => {
      @fork_cache.note_hidden_piles(first, @sales.hidden_piles.size)
      @sales.show()
    }
    :forks => @fork_cache.forks_of(first).leave(edit @sales)
  }
}

// Returns the route, with what these walks have added to it.
fn Search.take_loops_along<E>(
  edit self,
  path: [Sale],
  take route: Route,
  pause: fn() fails E,
) -> Route fails E {
  first = path[0].leg
  while @loop_along(path, edit route, pause) is some(legs) {
    decreases @supply.free[first]

    @use_up(legs)
    @loops.push(legs)
  }

  route
}

fn Search.loop_along<E>(edit self, path: [Sale], edit route: Route, pause: fn() fails E) -> Legs?
    fails E {
  claim @supply.free == old @supply.free
  claim if succeeds and result is some(legs) { legs.has(path[0].leg) }

  pause()
  @survey_if_due(pause)
  if path.any(sale => @sales.by_leg[sale.leg] is none) { return none }
  path.map(sale => sale.leg) + try @walker.close(@sales, path, edit route)
}

fn Search.use_up(edit self, legs: [Size]) {
  claim every leg in legs {
    0 < (old @supply.free)[leg] and @supply.free[leg] < (old @supply.free)[leg]
  }

  @supply.use_up(legs)
  for leg in legs {
    if @supply.free[leg] == 0 {
      @fork_cache.note_rank(leg)
      @stock(leg, none)
    }
  }
}
