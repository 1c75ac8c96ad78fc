// Finds loops among contracts that have free units.
import graph { Graph }
import ./book { Contract, Terms, Units }
import ./proposal { Legs }
import ./sales { Sale, Sales }
import ./walk { Route, Walker }

// The book as a graph, with a link for each contract. A node is a firm under one set of terms, so
// no path can mix terms.
pub type Network { links: List<Link>, node_count: Size, ruled_out: List<Legs> = [] }

data Link {
  seller: Size,
  buyer: Size,
  ruled_out: List<Size> = [],  // Positions in the network's list, of the loops through this link.
}

pub fn Network.new(contracts: [Contract]) -> Network {
  var nodes = Map<(Text, Terms), Size>(), links = List<Link>()
  for contract in contracts {
    seller = node_for(edit nodes, contract.seller, contract.terms)
    buyer = node_for(edit nodes, contract.buyer, contract.terms)
    links.push(Link { seller, buyer })
  }

  Network { links, node_count: nodes.size }
}

fn node_for(edit nodes: Map<(Text, Terms), Size>, firm: Text, terms: Terms) -> Size {
  next = nodes.size
  nodes.get_or_insert((firm, terms), next)
}

// Keeps this exact loop from being found again. Each of its contracts can still be in others.
pub fn Network.rule_out(edit self, legs: Legs) {
  for leg in legs { @links[leg].ruled_out.push(@ruled_out.size) }
  @ruled_out.push(legs)
}

pub fn Network.times_ruled_out(self, leg: Size) -> Size { @links[leg].ruled_out.size }

pub fn Network.is_ruled_out(self, legs: [Size]) -> Bool {
  rarest = legs.min_by(leg => @times_ruled_out(leg)) else return false
  @links[rarest].ruled_out.any(at => turned(@ruled_out[at], rarest) == turned(legs, rarest))
}

// Returns the same loop, beginning at `first`.
fn turned(legs: [Size], first: Size) -> Legs {
  start = legs.find(first) else panic("a link lists only its own loops")
  legs[start..] + legs[..start]
}

// Takes loops out of the free units of the `candidates` until none is left. Earlier candidates get
// the first choice, and each looks for a short loop, since that needs fewer consents. No amounts
// are returned, because more units may be free by the time that a loop is proposed.
pub fn Network.find_loops(
  self,
  candidates: [Size],
  free_units: [Int],
  survey_cost: Int = usual_survey_cost,
) -> List<Legs> {
  claim terminates

  var free = List.filled(@links.size, 0), ranks = List<Size>.filled(@links.size, 0)
  for rank, leg in candidates {
    free[leg] = free_units[leg]
    ranks[leg] = rank
  }

  var search = Search {
    network: self,
    candidates,
    survey_cost,
    free,
    ranks,
    sales: Sales.new(@node_count, candidates.size),
    walker: Walker.new(@node_count),
  }

  search.survey()
  for leg in candidates { search.offer(leg) }

  for first in candidates { search.take_loops_through(first) }

  take search.loops
}

type Search {
  network: read Network,
  candidates: [Size],
  survey_cost: Int,
  free: List<Int>,
  ranks: List<Size>,  // Each candidate's position among them.
  sales: Sales,       // The contracts that may be on a loop.
  walker: Walker,
  routes: Map<(Size, Size), Route> = Map(),  // By the seller and buyer of a loop's first contract.
  components: List<u32> = [],
  steps_at_survey: Int = 0,
  loops: List<Legs> = [],
}

// About how many steps of a walk a survey costs for each contract. Surveying no more often than
// this keeps surveys from taking most of the time.
pub const usual_survey_cost = 16

// Drops the contracts that can't be on any loop, which are those that are used up and those that
// join two strongly connected components. Otherwise each would cost a walk over the whole book.
fn Search.survey(edit self) {
  links = @network.links
  live = @candidates.filter(leg => @free[leg] > 0)
  edges = live.map(leg => (Int(links[leg].seller), Int(links[leg].buyer)))
  whole = Graph.from_edges(@network.node_count, edges) else panic("links join known nodes")
  @components = whole.strongly_connected_components().labels
  for leg in live {
    if not @may_be_on_loop(leg) { @sales.remove(@sale(leg)) }
  }

  @steps_at_survey = @walker.steps
}

fn Search.may_be_on_loop(self, leg: Size) -> Bool {
  link = @network.links[leg]
  @free[leg] > 0 and @components[link.seller] == @components[link.buyer]
}

fn Search.sale(self, leg: Size) -> Sale {
  link = @network.links[leg]
  Sale { rank: @ranks[leg], leg, seller: link.seller, buyer: link.buyer }
}

// Lets walks go by this contract.
fn Search.offer(edit self, leg: Size) {
  if @may_be_on_loop(leg) { @sales.add(@sale(leg)) }
}

// A path, and the ruled-out loops that begin with it.
data Branch { path: Legs, ruled_out: List<Legs> }

fn Search.take_loops_through(edit self, first: Size) {
  if not @may_be_on_loop(first) { return }

  through_first = @ruled_out_from(first)
  if through_first.is_empty() {
    // Every contract between these two firms has the same ways back.
    pair = (@network.links[first].seller, @network.links[first].buyer)
    route = @take_loops_along([first], @routes.swap_remove(pair) else Route.new())
    if not route.is_blank() { @routes[pair] = route }
  } else {
    @take_loops_around(first, through_first)
  }

  // No other loop can use it either, so the next survey may drop it and whatever depends on it.
  @free[first] = 0
  @sales.remove(@sale(first))
}

// A new loop follows some ruled-out ones for a while, perhaps only along `first`, and then leaves
// them all. This tries each place where it could leave them, as Yen's algorithm does. Free units
// only dwindle during a search, so no place needs a second visit.
fn Search.take_loops_around(edit self, first: Size, through_first: List<Legs>) {
  longest = through_first.map(legs => legs.size).max() else 1
  var branches: List<Branch> = [Branch { path: [first], ruled_out: through_first }]
  for depth in 1..=longest {
    for branch in replace(edit branches, []) {
      if not @is_usable(branch.path) { continue }

      by_next_leg = branch.ruled_out.group_by(legs => legs[depth])
      for next, _ in by_next_leg { @sales.remove(@sale(next)) }
      _ = @take_loops_along(branch.path, Route.new())
      for next, ruled_out in by_next_leg {
        @offer(next)
        is_whole_loop = ruled_out[0].size == depth + 1
        if not is_whole_loop {
          branches.push(Branch { path: branch.path + [next], ruled_out })
        }
      }
    }
  }
}

fn Search.is_usable(self, path: [Size]) -> Bool { path.all(leg => @may_be_on_loop(leg)) }

// Returns the route, with what these walks have added to it.
fn Search.take_loops_along(edit self, path: [Size], take route: Route) -> Route {
  first = path[0]
  while @loop_along(path, edit route) is some(legs) {
    decreases @free[first]

    @use_up(legs)
    @loops.push(legs)
  }

  route
}

fn Search.loop_along(edit self, path: [Size], edit route: Route) -> Legs? {
  claim if result is some(legs) {
    legs.has(path[0]) and @free == old @free and @free[path[0]] > 0
  }

  if @walker.steps - @steps_at_survey > @survey_cost * @network.links.size { @survey() }
  if not @is_usable(path) { return none }
  path + try @walker.close(@sales, path.map(leg => @sale(leg)), edit route)
}

// Returns the ruled-out loops through `first` that would otherwise be found, turned to begin there.
fn Search.ruled_out_from(self, first: Size) -> List<Legs> {
  var loops = List<Legs>()
  for at in @network.links[first].ruled_out {
    legs = @network.ruled_out[at]
    if legs.all(leg => @free[leg] != 0) { loops.push(turned(legs, first)) }
  }

  loops
}

fn Search.use_up(edit self, legs: [Size]) {
  claim every leg in legs { @free[leg] < (old @free)[leg] }

  units: Units = legs.map(leg => @free[leg]).min() else panic("a loop has contracts")
  for done, leg in legs {
    invariant every at, free in @free {
      if legs[..done].has(at) { free + units <= (old @free)[at] } else { free == (old @free)[at] }
    }

    @free[leg] -= units
    if @free[leg] == 0 { @sales.remove(@sale(leg)) }
  }
}
