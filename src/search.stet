// Finds loops among contracts that have free units. A run may search once for each proposal, so a
// search is told only what has changed, and builds on what the last one left.
import graph { Graph }
import ./book { Contract, Terms, Units }
import ./failures { Failures }
import ./proposal { Legs }
import ./sales { Sale, Sales }
import ./walk { Route, Walker }

// How a contract stands. If it's out of play, it has nothing free and isn't held.
pub data Offer {
  free: Int = 0,
  is_held: Bool = false,  // Whether open proposals have units of it, which they may free.
  setbacks: Size = 0,
}

// What has changed since the last search. At first, no contract is in play.
pub data News { offers: List<(Size, Offer)>, failed: List<Legs> = [] }

// A contract, as an edge of a graph. A node is a firm under one set of terms, so no path can mix
// terms.
data Link { seller: Size, buyer: Size }

pub type Search {
  links: List<Link>,
  offers: List<Offer>,
  free: List<Int>,  // What each offer has left, after the loops that this search has found.
  ranks: List<Int>,  // The order in which the contracts choose, or `unranked` if nothing is free.
  sales: Sales,  // The contracts that may still be on a loop.
  touched: List<Size> = [],  // Those that this search has taken units from, or is done with.
  failures: Failures = Failures.new(),
  walker: Walker,
  routes: Map<(Size, Size), Route> = Map(),  // By the seller and buyer of a loop's first contract.
  survey_cost: Int,
  was_surveyed: List<Bool>,
  components: List<u32> = [],
  steps_at_survey: Int = 0,
  loops: List<Legs> = [],
}

const unranked = -1

// About how many steps of a walk a survey costs for each contract. Surveying no more often than
// this keeps surveys from taking most of the time.
const usual_survey_cost = 16

pub fn Search.new(contracts: [Contract], survey_cost: Int = usual_survey_cost) -> Search {
  var nodes = Map<(Text, Terms), Size>(), links = List<Link>()
  for contract in contracts {
    seller = node_for(edit nodes, contract.seller, contract.terms)
    buyer = node_for(edit nodes, contract.buyer, contract.terms)
    links.push(Link { seller, buyer })
  }

  Search {
    offers: List.filled(links.size, Offer {}),
    free: List.filled(links.size, 0),
    ranks: List.filled(links.size, unranked),
    sales: Sales.new(nodes.size, links.size),
    walker: Walker.new(nodes.size),
    survey_cost,
    was_surveyed: List.filled(links.size, false),
    links,
  }
}

fn node_for(edit nodes: Map<(Text, Terms), Size>, firm: Text, terms: Terms) -> Size {
  next = nodes.size
  nodes.get_or_insert((firm, terms), next)
}

// Takes loops that haven't failed out of the free units, until none is left. The contracts with
// fewest setbacks get the first choice, and then those earliest in the book. Each looks for a short
// loop, since that needs fewer consents. No amounts are returned, because more units may be free by
// the time that a loop is proposed.
//
// It calls `pause` often, to let other work be done. If that fails, no more searches can be made.
pub fn Search.find_loops<E>(edit self, news: News, pause: fn() fails E) -> List<Legs> fails E {
  // The last search left no loop, so a new one needs a contract that had nothing free then.
  var freed = @take_in(news, pause)
  var next_check = 1
  for turn in 1..=@links.size {
    first = @sales.first() else break
    @take_loops_through(first, pause)
    @finish_with(first.leg)

    // A check may waste a walk, so they're made ever more seldom.
    if turn == next_check {
      if not @may_have_loop(edit freed, pause) { break }
      next_check *= 2
    }
  }

  @routes.clear()
  replace(edit @loops, [])
}

// Returns the contracts that have free units again.
fn Search.take_in<E>(edit self, news: News, pause: fn() fails E) -> List<Size> fails E {
  for legs in news.failed { @failures.add(legs) }

  var changed = replace(edit @touched, []), freed = List<Size>()
  for (leg, offer) in news.offers {
    @offers[leg] = offer
    changed.push(leg)
  }

  for leg in changed {
    if @free[leg] == 0 and @offers[leg].free > 0 { freed.push(leg) }
    @set_free(leg, @offers[leg].free)
  }

  if changed.any(leg => @free[leg] > 0 and not @was_surveyed[leg]) {
    // Counting the held contracts saves another survey each time that one is freed.
    @survey(counts_held: true)
    changed = List.filled_by(@links.size, leg => Size(leg))
  }

  @restock(changed, pause)
  freed
}

fn Search.set_free(edit self, leg: Size, units: Int) {
  @free[leg] = units
  @ranks[leg] = if units > 0 { @offers[leg].setbacks * @links.size + leg } else { unranked }
}

// Finds the strongly connected components. A contract that joins two can't be on any loop, and
// would otherwise cost a walk over the whole book.
fn Search.survey(edit self, counts_held: Bool) {
  var edges = List<(Int, Int)>()
  for leg, link in @links {
    @was_surveyed[leg] = if counts_held {
      @free[leg] > 0 or @offers[leg].is_held
    } else {
      @sales.by_leg[leg] is not none
    }

    if @was_surveyed[leg] { edges.push((link.seller, link.buyer)) }
  }

  whole = Graph.from_edges(@sales.shelves.size, edges) else panic("links join known nodes")
  @components = whole.strongly_connected_components().labels
  @steps_at_survey = @walker.steps
}

// As contracts are used up, others may come to be on no loop.
fn Search.survey_if_due<E>(edit self, pause: fn() fails E) fails E {
  if @walker.steps - @steps_at_survey <= @survey_cost * @links.size { return }
  @survey(counts_held: false)
  @restock(@sales.by_leg.filter_map(sale => sale?.leg), pause)
}

// Makes a sale of each of these contracts that may be on a loop, and of no other.
fn Search.restock<E>(edit self, legs: [Size], pause: fn() fails E) fails E {
  for done, leg in legs {
    if done % 256 == 0 { pause() }
    Link { seller, buyer } = @links[leg]
    is_usable = @free[leg] > 0 and @components[seller] == @components[buyer]
    @stock(leg, if is_usable { Sale { rank: @ranks[leg], leg, seller, buyer } } else { none })
  }
}

fn Search.stock(edit self, leg: Size, sale: Sale?) {
  if @sales.by_leg[leg] != sale { @sales.set(leg, sale) }
}

// Drops a contract that no more loops can use, until the next search.
fn Search.finish_with(edit self, leg: Size) {
  @stock(leg, none)
  @touched.push(leg)
}

// Returns false if none of these contracts is on a loop, and drops those that it finds aren't.
fn Search.may_have_loop<E>(edit self, edit legs: List<Size>, pause: fn() fails E) -> Bool fails E {
  while legs.last() is some(leg) {
    decreases legs.size

    if @sales.by_leg[leg] is some(sale) {
      if @has_way_back(sale, pause) { return true }
      @finish_with(sale.leg)
    }

    legs.pop()
  }

  false
}

// The way back may make a loop that has failed.
fn Search.has_way_back<E>(edit self, sale: Sale, pause: fn() fails E) -> Bool fails E {
  var route = Route.new()
  @loop_along([sale], edit route, pause) is not none
}

fn Search.take_loops_through<E>(edit self, first: Sale, pause: fn() fails E) fails E {
  if not @sales.has_any_to(first.seller) { return }
  if @failures.read(first.leg) {
    live = failures.live_loops(@failures.legs_after(first.leg), first.leg, @ranks)
    if not live.is_empty() {
      @take_loops_around(first, live, pause)
      return
    }
  }

  // Every contract between these two firms has the same ways back.
  pair = (first.seller, first.buyer)
  route = @take_loops_along([first], @routes.swap_remove(pair) else Route.new(), pause)
  if not route.is_blank() { @routes[pair] = route }
}

// A path, and where each of the failed loops that begin with it goes on, in the history.
data Branch { path: List<Sale>, failed: List<Size> }

// A new loop follows some failed ones for a while, perhaps only along `first`, and then leaves
// them all. This tries each place where it could leave them, as Yen's algorithm does. Free units
// only dwindle during a search, so no place needs a second visit.
fn Search.take_loops_around<E>(edit self, first: Sale, take failed: List<Size>, pause: fn() fails E)
    fails E {
  var branches = Deque<Branch>()
  branches.push_back(Branch { path: [first], failed })
  for _ in 0..@failures.legs_after(first.leg).size {
    branch = branches.pop_front() else break
    history = @failures.legs_after(first.leg)
    followed = branch.failed.map(at => Size(history[at]))
    loops_before = @loops.size
    @take_loops_avoiding(branch.path, followed, pause)
    if @loops.size > loops_before and not @has_way_back(first, pause) { return }

    for leg, places in branch.failed.group_by(at => @failures.legs_after(first.leg)[at]) {
      if @sales.by_leg[leg] is some(next) and next.buyer != first.seller {
        branches.push_back(Branch {
          path: branch.path + [next],
          failed: places.map(at => Size(at + 1)),
        })
      }
    }
  }
}

fn Search.take_loops_avoiding<E>(edit self, path: [Sale], avoided: [Size], pause: fn() fails E)
    fails E {
  @sales.hide(avoided)
  _ = @take_loops_along(path, Route.new(), pause)
  @sales.show(avoided)
}

// Returns the route, with what these walks have added to it.
fn Search.take_loops_along<E>(
  edit self,
  path: [Sale],
  take route: Route,
  pause: fn() fails E,
) -> Route fails E {
  first = path[0].leg
  while @loop_along(path, edit route, pause) is some(legs) {
    decreases @free[first]

    @use_up(legs)
    @loops.push(legs)
  }

  route
}

fn Search.loop_along<E>(edit self, path: [Sale], edit route: Route, pause: fn() fails E) -> Legs?
    fails E {
  pause()
  @survey_if_due(pause)
  if path.any(sale => @sales.by_leg[sale.leg] is none) { return none }
  path.map(sale => sale.leg) + try @walker.close(@sales, path, edit route)
}

fn Search.use_up(edit self, legs: [Size]) {
  units: Units = legs.map(leg => @free[leg]).min() else panic("a loop has contracts")
  for leg in legs {
    @set_free(leg, @free[leg] - units)
    if @free[leg] == 0 { @stock(leg, none) }
    @touched.push(leg)
  }
}
