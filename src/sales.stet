// The contracts that a search may go on by. Two firms may have very many between them, but a walk
// needs only the one that comes first, so it's shown no other.
import sorted { SortedMap }

// A contract between two nodes. One with a lower rank is chosen first, and no two have the same.
pub data Sale { rank: Int, leg: Size, seller: Size, buyer: Size }

// One seller's sales.
pub type Shelf {
  by_buyer: Map<Size, Pile> = Map(),
  pub readonly firsts: SortedMap<Int, Sale> = SortedMap.new(),  // The first to each buyer, by rank.
}

// Its sales to one buyer. Most piles have just one, so the first isn't kept with the others.
type Pile { first: Sale, others: SortedMap<Int, Size> = SortedMap.new() }

pub fn Shelf.first_to(self, buyer: Size) -> Sale? { @by_buyer.get(buyer)?.first }

pub fn Shelf.add(edit self, sale: Sale) {
  if edit @by_buyer.get(sale.buyer) is some(pile) {
    if pile.first.rank < sale.rank {
      _ = pile.others.put(sale.rank, sale.leg)
      return
    }

    _ = pile.others.put(pile.first.rank, pile.first.leg)
    _ = @firsts.remove(pile.first.rank)
    pile.first = sale
  } else {
    @by_buyer[sale.buyer] = Pile { first: sale }
  }

  _ = @firsts.put(sale.rank, sale)
}

pub fn Shelf.remove(edit self, sale: Sale) {
  edit pile = @by_buyer.get(sale.buyer) else panic("the sale is on the shelf")
  if pile.first.rank != sale.rank {
    _ = pile.others.remove(sale.rank)
    return
  }

  _ = @firsts.remove(sale.rank)
  if pile.others.pop_first() is some(next) {
    pile.first = Sale { ..sale, rank: next.key, leg: next.value }
    _ = @firsts.put(next.key, pile.first)
  } else {
    @by_buyer.swap_remove(sale.buyer)
  }
}

pub type Sales {
  pub readonly shelves: List<Shelf>,  // By seller.
  pub readonly by_leg: List<Sale?>,
  by_rank: SortedMap<Int, Size> = SortedMap.new(),
  purchases: List<Int>,  // For each buyer, how many sales to it there are.
}

pub fn Sales.new(node_count: Size, leg_count: Size) -> Sales {
  Sales {
    shelves: List.filled_by(node_count, _ => Shelf {}),
    by_leg: List<Sale?>.filled(leg_count, none),
    purchases: List.filled(node_count, 0),
  }
}

pub fn Sales.first(self) -> Sale? { @by_leg[(try @by_rank.first()).value] }

pub fn Sales.has_any_to(self, buyer: Size) -> Bool { @purchases[buyer] > 0 }

// Makes `sale` the contract's sale, in place of any that it had.
pub fn Sales.set(edit self, leg: Size, sale: Sale?) {
  if replace(edit @by_leg[leg], sale) is some(former) {
    @shelves[former.seller].remove(former)
    _ = @by_rank.remove(former.rank)
    @purchases[former.buyer] -= 1
  }

  if sale is some(added) {
    @shelves[added.seller].add(added)
    _ = @by_rank.put(added.rank, leg)
    @purchases[added.buyer] += 1
  }
}
