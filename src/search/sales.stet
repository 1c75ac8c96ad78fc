// The contracts that a search may go on by. Two firms may have very many between them, but a walk
// needs only the one that comes first, so it's shown no other.
import sorted { SortedMap }

// A contract, as an edge of a graph. A node is a firm under one set of terms, so no path can mix
// terms.
pub data Link { seller: Size, buyer: Size }

// A contract with a lower rank is chosen first, and no two that have free units have the same.
pub type Rank = Int

// A contract between two nodes.
pub data Sale { rank: Rank, leg: Size, seller: Size, buyer: Size }

// One seller's sales.
pub type Shelf {
  by_buyer: Map<Size, Pile> = Map(),
  // The first to each buyer, by rank.
  pub readonly firsts: SortedMap<Rank, Sale> = SortedMap.new(),
}

// Its sales to one buyer. Most piles have just one, so the first isn't kept with the others. Only
// hidden ones come before it.
type Pile { first: Sale? = none, others: SortedMap<Rank, Sale> = SortedMap.new() }

pub fn Shelf.new() -> Shelf { Shelf {} }

pub fn Shelf.first_to(self, buyer: Size) -> Sale? { @by_buyer.get(buyer)?.first }

// No sale to that buyer may be hidden.
pub fn Shelf.add(edit self, sale: Sale) {
  edit pile = @by_buyer.get_or_insert(sale.buyer, Pile {})
  if pile.first is some(first) and first.rank < sale.rank {
    _ = pile.others.put(sale.rank, sale)
  } else {
    pile.put_first(sale, edit @firsts)
  }
}

pub fn Shelf.remove(edit self, sale: Sale, is_hidden: fn(Size) -> Bool) {
  edit pile = @by_buyer.get(sale.buyer) else panic("the sale is on the shelf")
  if pile.first == sale {
    pile.first = none
    _ = @firsts.remove(sale.rank)
    pile.put_first(pile.next_after(sale, is_hidden), edit @firsts)
  } else {
    _ = pile.others.remove(sale.rank)
  }

  if pile.first is none and pile.others.is_empty() { @by_buyer.swap_remove(sale.buyer) }
}

fn Pile.put_first(edit self, sale: Sale?, edit firsts: SortedMap<Rank, Sale>) {
  if replace(edit @first, sale) is some(former) {
    _ = firsts.remove(former.rank)
    _ = @others.put(former.rank, former)
  }

  if sale is some(first) {
    _ = @others.remove(first.rank)
    _ = firsts.put(first.rank, first)
  }
}

fn Pile.next_after(self, passed: Sale, is_hidden: fn(Size) -> Bool) -> Sale? {
  for (_, sale) in @others.iter().greater_than(passed.rank).pairs() {
    if not is_hidden(sale.leg) { return sale }
  }

  none
}

pub type Sales {
  pub readonly shelves: List<Shelf>,  // By seller.
  pub readonly by_leg: List<Sale?>,
  by_rank: SortedMap<Rank, Size> = SortedMap.new(),
  purchases: List<Int>,  // For each buyer, how many sales to it there are.
  // For each seller, a bit for each buyer that it has had. This spares a walk most of its lookups.
  buyer_bits: List<u64>,
  hidden: List<Size> = [],
  is_hidden: List<Bool>,
  // The seller and buyer of each that may have hidden sales.
  pub readonly hidden_piles: List<(Size, Size)> = [],
  narrowed: Narrowed? = none,
}

// A seller whose place in `shelves` has only some of its sales, and its shelf with all of them.
data Narrowed { seller: Size, whole: Shelf }

pub fn Sales.new(node_count: Size, leg_count: Size) -> Sales {
  Sales {
    shelves: List.filled_by(node_count, _ => Shelf {}),
    by_leg: List<Sale?>.filled(leg_count, none),
    purchases: List.filled(node_count, 0),
    buyer_bits: List<u64>.filled(node_count, 0),
    is_hidden: List.filled(leg_count, false),
  }
}

pub fn Sales.first(self) -> Sale? { @by_leg[(try @by_rank.first()).value] }

pub fn Sales.first_between(self, seller: Size, buyer: Size) -> Sale? {
  if (@buyer_bits[seller] & bit_for(buyer)) == 0 { none } else { @shelves[seller].first_to(buyer) }
}

fn bit_for(buyer: Size) -> u64 { u64(1) << (buyer % 64) }

pub fn Sales.has_any_to(self, buyer: Size) -> Bool { @purchases[buyer] > 0 }

// Makes `sale` the contract's sale, in place of any that it had.
pub fn Sales.set(edit self, leg: Size, sale: Sale?) {
  if replace(edit @by_leg[leg], sale) is some(former) {
    @unshelve(former)
    _ = @by_rank.remove(former.rank)
    @purchases[former.buyer] -= 1
  }

  if sale is some(added) {
    @shelves[added.seller].add(added)
    _ = @by_rank.put(added.rank, leg)
    @purchases[added.buyer] += 1
    @buyer_bits[added.seller] |= bit_for(added.buyer)
  }
}

fn Sales.unshelve(edit self, sale: Sale) {
  if edit @narrowed is some(narrowed) and narrowed.seller == sale.seller {
    narrowed.whole.remove(sale, _ => false)
    if not @shelves[sale.seller].by_buyer.has(sale.buyer) { return }
  }

  @shelves[sale.seller].remove(sale, other => @is_hidden[other])
}

// Keeps walks off these contracts until they're shown again. Meanwhile, sales can be removed but
// not added. There may be thousands in one pile, so they're only marked, and not taken out.
pub fn Sales.hide(edit self, take legs: List<Size>) {
  for leg in legs {
    @is_hidden[leg] = true
    if @by_leg[leg] is some(sale) and @hidden_piles.last() != (sale.seller, sale.buyer) {
      @hidden_piles.push((sale.seller, sale.buyer))
    }
  }

  @hidden = legs
  for (seller, buyer) in @hidden_piles {
    edit shelf = @shelves[seller]
    edit pile = shelf.by_buyer.get(buyer) else panic("every sale is in a pile")
    if pile.first is some(first) and @is_hidden[first.leg] {
      pile.put_first(pile.next_after(first, other => @is_hidden[other]), edit shelf.firsts)
    }
  }
}

pub fn Sales.show(edit self) {
  for leg in replace(edit @hidden, []) { @is_hidden[leg] = false }
  for (seller, buyer) in replace(edit @hidden_piles, []) {
    edit shelf = @shelves[seller]
    edit pile = shelf.by_buyer.get(buyer) else continue
    lowest = copy (pile.others.first() else continue).value
    if lowest.rank < (pile.first?.rank else Int.max_value()) {
      pile.put_first(lowest, edit shelf.firsts)
    }
  }
}

// Keeps walks to `subset` of a seller's sales. It does the job of hiding the others, in one step
// however many they are. Until `widen` is called, sales can be removed, but not added or hidden.
pub fn Sales.narrow(edit self, seller: Size, take subset: Shelf) {
  @narrowed = Narrowed { seller, whole: replace(edit @shelves[seller], subset) }
}

// Returns the subset, less the sales that have been removed, or none if no shelf was narrowed.
pub fn Sales.widen(edit self) -> Shelf? {
  Narrowed { seller, whole } = try @narrowed.take()
  replace(edit @shelves[seller], whole)
}
