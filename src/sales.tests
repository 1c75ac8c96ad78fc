// Few ranks and nodes, so that sales often share a pair and are added again after being removed.
const rank_count = 12
const node_count = 3

fn sale_at(rank: Size) -> Sale {
  Sale { rank, leg: rank + 100, seller: rank % 2, buyer: rank % node_count }
}

test "a walk is shown each pair's first sale, in order" (steps: List<(Bool, u8)>) {
  var sales = Sales.new(node_count, rank_count), present = Set<Size>()
  for (is_added, number) in steps {
    rank = Size(number % rank_count)
    if is_added {
      sales.add(sale_at(rank))
      present.add(rank)
    } else {
      sales.remove(sale_at(rank))
      present.swap_remove(rank)
    }

    all = present.keys().sorted().map(sale_at)
    firsts = all.filter(sale => {
      not all.any(other => {
        other.rank < sale.rank and other.seller == sale.seller and other.buyer == sale.buyer
      })
    })

    for node in 0..node_count {
      expect sales.firsts[node].values() == firsts.filter(sale => sale.seller == node)
      expect sales.has_any_to(node) == all.any(sale => sale.buyer == node)
      for buyer in 0..node_count {
        expect sales.first_between(node, buyer)
          == firsts.first_where(sale => sale.seller == node and sale.buyer == buyer)
      }
    }
  }
}
