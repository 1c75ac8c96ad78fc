// Few contracts and nodes, so that sales often share a pair and are added again after being
// removed.
const leg_count = 12
const node_count = 3

test "a walk is shown each pair's first sale, in order" (steps: List<(Bool, u8)>) {
  var sales = Sales.new(node_count, leg_count), present = Map<Size, Sale>()
  for (is_added, number) in steps {
    leg = Size(number % leg_count)
    if is_added {
      present[leg] = Sale { rank: Int(number), leg, seller: leg % 2, buyer: leg % node_count }
    } else {
      present.swap_remove(leg)
    }

    sales.set(leg, copy present.get(leg))
    all = present.values().sorted_by(sale => sale.rank)
    firsts = all.filter(sale => {
      not all.any(other => {
        other.rank < sale.rank and other.seller == sale.seller and other.buyer == sale.buyer
      })
    })

    expect sales.first() == all.first()
    for node, shelf in sales.shelves {
      expect shelf.firsts.values() == firsts.filter(sale => sale.seller == node)
      expect sales.has_any_to(node) == all.any(sale => sale.buyer == node)
      for buyer in 0..node_count {
        expect shelf.first_to(buyer)
          == firsts.first_where(sale => sale.seller == node and sale.buyer == buyer)
      }
    }
  }
}
