import ./helpers { book_of }

const contracts = book_of("AB1 BC1 CA1")
const triangle: List<Size> = [0, 1, 2]

test "a firm is suspected until it completes a loop" {
  var suspicions = Suspicions.new(contracts.size)
  suspicions.add(["A", "B", "C"])
  suspicions.add(["B"])
  expect suspicions.most_suspected(["A", "B"], contracts, triangle) == "B"

  suspicions.clear(["B"])
  suspicions.add(["A", "B"])
  expect suspicions.most_suspected(["B", "A"], contracts, triangle) == "A"
}

test "a tie spares the firm whose contract the most failed proposals have needed" {
  var suspicions = Suspicions.new(contracts.size)
  suspicions.add(["A", "C"])
  expect suspicions.most_suspected(["A", "C"], contracts, triangle) == "A"

  suspicions.note_failure([0])
  expect suspicions.most_suspected(["A", "C"], contracts, triangle) == "C"
}
