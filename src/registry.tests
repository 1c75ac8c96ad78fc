import ./helpers { book_of }
import ./proposal { Consent }

test "a loop's contracts are reduced by the same amount, and no others are" {
  now = Clock.monotonic()
  proposal = Proposal { number: 1, legs: [0, 1, 3], units: 5 }
  consents = Map<Text, Consent>.of_pairs([
    ("A", Consent { proposal, expires: now + 1s }),
    ("B", Consent { proposal, expires: now + 1s }),
    ("C", Consent { proposal, expires: now + 1s }),
  ])

  var registry = Registry.new(book_of("AB5 BC7 CD4 CA9"))
  registry.submit(proposal, consents, now)
  expect registry.left == [0, 2, 4, 4]
}
