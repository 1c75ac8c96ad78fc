import random

// Node 0 has sold to node 1, which has many clients. Most lead nowhere, and the rest lead back by
// ways of several lengths.
fn crowded_sales(seed: u64) -> List<Sale> {
  var rng = random.new(seed), pairs = List<(Size, Size)>()
  for client in 5..node_count {
    pairs.push((1, client))
    if client > 300 {
      for _ in 0..2 { pairs.push((client, Size([0, 2, 2, 3, 3, 4][rng.below(6)]))) }
      pairs.push((Size(1 + rng.below(4)), client))
    }
  }

  for _ in 0..20 { pairs += [(2, 0), (3, 4), (4, 2)] }
  rng.shuffle(edit pairs[rng.below(2) * 250..])
  List.filled_by(pairs.size, at => Sale {
    rank: at,
    leg: at,
    seller: pairs[at].0,
    buyer: pairs[at].1,
  })
}

const node_count = 360

test "a route leads where a fresh walk would, however many sales have gone" {
  all = crowded_sales(u64(each(0..12)))
  var sales = Sales.new(node_count, all.size), walker = Walker.new(node_count), route = Route.new()
  for sale in all { sales.set(sale.leg, sale) }

  path = [Sale { rank: 0, leg: all.size, seller: 0, buyer: 1 }]
  var has_used_cursors = false
  loop {
    var blank = Route.new()
    found = walker.close(sales, path, edit route)
    expect found == walker.close(sales, path, edit blank)
    legs = found else break
    has_used_cursors = has_used_cursors or not route.cursors.is_empty()
    sales.set(legs[walker.steps % legs.size], none)
  }

  expect has_used_cursors
}
