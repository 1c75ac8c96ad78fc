// Finds loops among contracts that have free units.
import graph { Graph }
import ./book { Contract, Terms, Units }
import ./proposal { Legs }

// The book as a graph, with a link for each contract. A node is a firm under one set of terms, so
// no path can mix terms.
pub type Network { links: List<Link>, node_count: Size }

data Link { seller: Size, buyer: Size }

pub data Loop { legs: Legs, units: Units }

pub fn Network.new(contracts: [Contract]) -> Network {
  var nodes = Map<(Text, Terms), Size>(), links = List<Link>()
  for contract in contracts {
    seller = node_for(edit nodes, contract.seller, contract.terms)
    buyer = node_for(edit nodes, contract.buyer, contract.terms)
    links.push(Link { seller, buyer })
  }

  Network { links, node_count: nodes.size }
}

fn node_for(edit nodes: Map<(Text, Terms), Size>, firm: Text, terms: Terms) -> Size {
  next = nodes.size
  nodes.get_or_insert((firm, terms), next)
}

// Takes loops out of the free units of the `candidates` until none is left. Earlier candidates get
// the first choice, and each takes its shortest loop, since that needs the fewest consents.
pub fn Network.find_loops(self, candidates: [Size], take free: List<Int>) -> List<Loop> {
  var search = Search {
    network: self,
    candidates,
    free,
    visits: List.filled(@node_count, Visit {}),
  }

  search.survey()
  var loops = List<Loop>()
  for first in candidates {
    while search.loop_through(first) is some(legs) { loops.push(search.use_up(legs)) }
  }

  loops
}

// The latest walk that reached a node, and the contract that it came by.
data Visit { walk: Int = 0, by: Size = 0 }

type Search {
  network: read Network,
  candidates: [Size],
  free: List<Int>,
  visits: List<Visit>,
  walk: Int = 0,
  // For each node, the contracts that it sells and that may be on a loop.
  sales: List<List<Size>> = [],
  components: List<u32> = [],
  steps_since_survey: Int = 0,
}

// About how many steps of a walk a survey costs for each contract. Surveying no more often than
// this keeps surveys from taking most of the time.
const survey_cost = 16

// Drops the contracts that can't be on any loop, which are those that are used up and those that
// join two strongly connected components. Otherwise each would cost a walk over the whole book.
fn Search.survey(edit self) {
  links = @network.links
  live = @candidates.filter(leg => @free[leg] > 0)
  edges = live.map(leg => (Int(links[leg].seller), Int(links[leg].buyer)))
  whole = Graph.from_edges(@network.node_count, edges) else panic("links join known nodes")
  @components = whole.strongly_connected_components().labels
  @sales = List.filled(@network.node_count, List<Size>())
  for leg in live {
    if @may_be_on_loop(leg) { @sales[links[leg].seller].push(leg) }
  }

  @steps_since_survey = 0
}

fn Search.may_be_on_loop(self, leg: Size) -> Bool {
  link = @network.links[leg]
  @free[leg] > 0 and @components[link.seller] == @components[link.buyer]
}

fn Search.loop_through(edit self, first: Size) -> Legs? {
  if @steps_since_survey > survey_cost * @network.links.size { @survey() }
  if not @may_be_on_loop(first) { return none }
  @close([first])
}

// Extends `path` to a loop by the fewest contracts, visiting no firm twice.
fn Search.close(edit self, path: [Size]) -> Legs? {
  links = @network.links
  home = links[path[0]].seller
  start = links[path[path.size - 1]].buyer
  @walk += 1
  for leg in path { @visits[links[leg].buyer] = Visit { walk: @walk, by: leg } }

  var frontier = Deque<Size>()
  frontier.push_back(start)
  while frontier.pop_front() is some(node) {
    for leg in @sales[node] {
      @steps_since_survey += 1
      buyer = links[leg].buyer
      if @free[leg] == 0 or @visits[buyer].walk == @walk { continue }
      @visits[buyer] = Visit { walk: @walk, by: leg }
      if buyer == home { return @trace_back(home) }
      frontier.push_back(buyer)
    }
  }

  none
}

fn Search.trace_back(self, home: Size) -> Legs {
  var legs = Legs(), node = home
  loop {
    leg = @visits[node].by
    legs.push(leg)
    node = @network.links[leg].seller
    if node == home { return legs.reversed() }
  }
}

fn Search.use_up(edit self, take legs: Legs) -> Loop {
  units = legs.map(leg => @free[leg]).min() else panic("a loop has contracts")
  for leg in legs { @free[leg] -= units }
  Loop { legs, units }
}
