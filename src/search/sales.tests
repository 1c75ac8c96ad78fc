// Few contracts and nodes, so that sales often share a pair and are added again after being
// removed.
const leg_count = 12
const node_count = 3

test "a walk is shown each pair's first sale that isn't hidden, in order" (
  steps: List<(Bool, u8)>,
  hidden: List<u8>,
  removed: List<u8>,
) {
  var sales = Sales.new(node_count, leg_count), present = Map<Size, Sale>()
  for (is_added, number) in steps {
    leg = Size(number % leg_count)
    if is_added {
      present[leg] = Sale { rank: Int(number), leg, seller: leg % 2, buyer: leg % node_count }
    } else {
      present.swap_remove(leg)
    }

    sales.set(leg, copy present.get(leg))
    expect_shown(sales, present, [])
  }

  sales.hide(hidden.map(number => Size(number % leg_count)))
  for number in removed {
    expect_shown(sales, present, hidden)
    present.swap_remove(Size(number % leg_count))
    sales.set(Size(number % leg_count), none)
  }

  sales.show()
  expect_shown(sales, present, [])
}

test "narrowing a shelf is like hiding its other sales" (others: List<u8>, removed: List<u8>) {
  var sales = Sales.new(node_count, leg_count), present = Map<Size, Sale>(), subset = Shelf.new()
  hidden = others.filter(number => number % 2 == 0)
  for leg in 0..leg_count {
    sale = Sale { rank: leg, leg, seller: leg % 2, buyer: leg % node_count }
    present[leg] = sale
    sales.set(leg, sale)
    if sale.seller == 0 and not hidden.any(number => number % leg_count == leg) { subset.add(sale) }
  }

  sales.narrow(0, subset)
  for number in removed {
    present.swap_remove(Size(number % leg_count))
    sales.set(Size(number % leg_count), none)
    expect_shown(sales, present, hidden)
  }

  shown = sales.shelves[0].firsts.values()
  expect sales.widen()?.firsts.values() == shown and sales.widen() is none
  expect_shown(sales, present, [])
}

fn expect_shown(sales: Sales, present: Map<Size, Sale>, hidden: [u8]) {
  all = present.values().sorted_by(sale => sale.rank)
  shown = all.filter(sale => not hidden.any(number => number % leg_count == sale.leg))
  firsts = shown.filter(sale => {
    not shown.any(other => {
      other.rank < sale.rank and other.seller == sale.seller and other.buyer == sale.buyer
    })
  })

  expect sales.first() == all.first()
  for node, shelf in sales.shelves {
    expect shelf.firsts.values() == firsts.filter(sale => sale.seller == node)
    expect sales.has_any_to(node) == all.any(sale => sale.buyer == node)
    for buyer in 0..node_count {
      expect sales.first_between(node, buyer)
        == firsts.first_where(sale => sale.seller == node and sale.buyer == buyer)
    }
  }
}
