// The contracts that a search may go on by. Two firms may have very many between them, but a walk
// needs only the one that comes first, so it's shown no other.
import sorted { SortedMap }

// A contract between two nodes. One with a lower rank is chosen first.
pub data Sale { rank: Size, leg: Size, seller: Size, buyer: Size }

pub type Sales {
  // A sale that's removed stays in its heap until it comes to the top.
  by_pair: Map<(Size, Size), Heap<Sale>> = Map(),
  is_present: List<Bool>,  // By rank.
  purchases: List<Int>,    // For each buyer, how many sales to it are present.
  // For each seller, its first sale to each buyer, by rank.
  pub readonly firsts: List<SortedMap<Size, Sale>>,
}

fn is_before(a: Sale, b: Sale) -> Bool { a.rank < b.rank }

pub fn Sales.new(node_count: Size, rank_count: Size) -> Sales {
  Sales {
    is_present: List.filled(rank_count, false),
    purchases: List.filled(node_count, 0),
    firsts: List.filled_by(node_count, _ => SortedMap<Size, Sale>.new()),
  }
}

pub fn Sales.first_between(self, seller: Size, buyer: Size) -> Sale? {
  (try @by_pair.get((seller, buyer))).peek()
}

pub fn Sales.has_any_to(self, buyer: Size) -> Bool { @purchases[buyer] > 0 }

pub fn Sales.add(edit self, sale: Sale) {
  if replace(edit @is_present[sale.rank], true) { return }
  @purchases[sale.buyer] += 1

  edit heap = @by_pair.get_or_insert((sale.seller, sale.buyer), Heap())
  previous = copy heap.peek()
  heap.push(sale, is_before)
  if previous is some(first) {
    if not is_before(sale, first) { return }
    _ = @firsts[sale.seller].remove(first.rank)
  }

  _ = @firsts[sale.seller].put(sale.rank, sale)
}

pub fn Sales.remove(edit self, sale: Sale) {
  if not replace(edit @is_present[sale.rank], false) { return }
  @purchases[sale.buyer] -= 1
  if @firsts[sale.seller].remove(sale.rank) is none { return }

  edit heap = @by_pair.get((sale.seller, sale.buyer)) else panic("a first sale has a heap")
  while heap.peek() is some(top) and not @is_present[top.rank] { heap.pop(is_before) }
  if heap.peek() is some(next) { _ = @firsts[sale.seller].put(next.rank, next) }
}
