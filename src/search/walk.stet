// Closes a path into a loop. Of the shortest ways back, it takes the one whose sales come first.
import ../proposal { Legs }
import ./sales { Rank, Sale, Sales }

// The latest walk that reached a node, and the sale that it came by.
data Visit { walk: Int = 0, from: Size = 0, by: Size = 0 }

pub type Walker {
  visits: List<Visit>,
  walk: Int = 0,
  pub readonly steps: Int = 0,  // How many sales all the walks have looked at.
}

pub fn Walker.new(node_count: Size) -> Walker {
  Walker { visits: List.filled(node_count, Visit {}) }
}

// What earlier walks from one place to another have learned. It holds only while no sale is added,
// for then no way back gets shorter, and a sale that led nowhere never will.
pub type Route {
  length: Size = 0,     // No way back has fewer sales.
  long_walks: Int = 0,  // How many have passed many sales to find a way of that length.
  // For a node and a number of sales to go, the rank before which none of its sales leads back.
  cursors: Map<(Size, Size), Rank> = Map(),
}

pub fn Route.new() -> Route { Route {} }

pub fn Route.is_blank(self) -> Bool { @long_walks == 0 }

// Keeping cursors costs more than a walk, so it's only done once walks have proved long and alike.
const steps_per_sale_of_long_walk = 64
const long_walks_before_cursors = 8

// Following cursors takes a call for each sale.
const longest_with_cursors = 100

// Returns the rest of the loop, which visits no firm twice.
pub fn Walker.close(edit self, sales: Sales, path: [Sale], edit route: Route) -> Legs? {
  (home, start) = (path[0].seller, path[path.size - 1].buyer)
  if not sales.has_any_to(home) { return none }

  if route.long_walks >= long_walks_before_cursors {
    @begin(path)
    if @follow(sales, start, home, route.length, edit route) is some(legs) {
      return legs.reversed()
    }

    route = Route {}
  }

  @begin(path)
  steps_before = @steps
  legs = @trace_back(start, try @spread(sales, start, home))
  if @steps - steps_before > steps_per_sale_of_long_walk * legs.size
      and legs.size <= longest_with_cursors {
    route = Route {
      length: legs.size,
      long_walks: if legs.size == route.length { route.long_walks + 1 } else { 1 },
    }
  }

  legs
}

fn Walker.begin(edit self, path: [Sale]) {
  @walk += 1
  for sale in path { @visits[sale.buyer].walk = @walk }
}

// Searches breadth first. It returns the sale to `home`, and leaves the way to that in `visits`.
fn Walker.spread(edit self, sales: Sales, start: Size, home: Size) -> Sale? {
  if sales.shelves[start].first_to(home) is some(last) { return last }

  var frontier = Deque<Size>()
  frontier.push_back(start)
  while frontier.pop_front() is some(node) {
    decreases @unvisited() + frontier.size

    spec before = @unvisited() + frontier.size
    for (_, sale) in sales.shelves[node].firsts.pairs() {
      invariant @unvisited() + frontier.size <= before

      @steps += 1
      if @visits[sale.buyer].walk == @walk { continue }
      @visits[sale.buyer] = Visit { walk: @walk, from: node, by: sale.leg }

      // This is tried at once, and not in the buyer's turn, since `node` may have very many others.
      if sales.first_between(sale.buyer, home) is some(last) { return last }
      frontier.push_back(sale.buyer)
    }
  }

  none
}

spec fn Walker.unvisited(self) -> Int { @visits.count(visit => visit.walk != @walk) }

fn Walker.trace_back(self, start: Size, last: Sale) -> Legs {
  var legs: Legs = [last.leg], node = last.seller
  while legs.size < @visits.size {
    if node == start { return legs.reversed() }
    legs.push(@visits[node].by)
    node = @visits[node].from
  }

  panic("a loop visits no firm twice")
}

// Searches depth first for a way of exactly `length` sales, and returns it backward. As there's no
// shorter one, it can't visit a firm twice.
fn Walker.follow(
  edit self,
  sales: Sales,
  node: Size,
  home: Size,
  length: Size,
  edit route: Route,
) -> Legs? {
  decreases length

  shelf = sales.shelves[node]
  if length <= 1 { return [(try shelf.first_to(home)).leg] }

  cursor = route.cursors.get((node, length)) else 0
  for (rank, sale) in shelf.firsts.iter().at_least(cursor).pairs() {
    @steps += 1
    if @visits[sale.buyer].walk == @walk { continue }
    if @follow(sales, sale.buyer, home, length - 1, edit route) is some(rest) {
      route.cursors[(node, length)] = rank
      return rest + [sale.leg]
    }
  }

  route.cursors[(node, length)] = Int.max_value()
  none
}
