// The simulated registry, which has the official size of every contract.
import ./book { Contract, Terms }
import ./proposal { Consents, Proposal, forms_loop, is_agreed, is_loop }

pub type Registry {
  pub readonly contracts: List<Contract>,
  pub readonly left: List<Int>,  // The units that remain of each contract.
}
  claim @left.size == @contracts.size
  // No contract goes below zero, or grows.
  claim every at, units in @left { 0 <= units <= @contracts[at].units }
  // Every firm's net position for each set of terms is what it was in the book.
  claim every firm: Text, terms: Terms {
    net_position(@contracts, @left, firm, terms)
      == @contracts.sum(contract => position(contract, contract.units, firm, terms))
  }

// What a firm has bought less what it has sold, by so many units of one contract.
pub spec fn position(contract: Contract, units: Int, firm: Text, terms: Terms) -> Int {
  if contract.terms != terms { return 0 }
  (if contract.buyer == firm { units } else { 0 })
    - (if contract.seller == firm { units } else { 0 })
}

pub spec fn net_position(contracts: [Contract], left: [Int], firm: Text, terms: Terms) -> Int {
  if contracts.is_empty() or left.size != contracts.size { return 0 }
  last = contracts.size - 1
  net_position(contracts[..last], left[..last], firm, terms)
    + position(contracts[last], left[last], firm, terms)
}

pub fn Registry.new(take contracts: List<Contract>) -> Registry {
  claim result.contracts == old contracts
  claim every at, units in result.left { units == result.contracts[at].units }

  left: List<Int> = contracts.map(contract => Int(contract.units))

  Registry { contracts, left }
}

// This is the only way for a negotiation to change a contract.
pub fn Registry.submit(edit self, proposal: Proposal, consents: Consents, now: MonotonicTime) {
  proved require is_loop(@contracts, proposal.legs)
  proved require is_agreed(@contracts, proposal, consents, now)
  proved require every leg in proposal.legs { proposal.units <= @left[leg] }
  claim @contracts == old @contracts
  claim @left.sum() == old @left.sum() - proposal.units * proposal.legs.size
  claim every at, units in @left {
    units == (old @left)[at] - if proposal.legs.has(at) { proposal.units } else { 0 }
  }

  reduce(@contracts, edit @left, proposal)
}

// Takes in a loop that was submitted elsewhere, as a record shows.
pub fn Registry.replay(edit self, proposal: Proposal) {
  require forms_loop(@contracts, proposal.legs)
  require proposal.legs.all(leg => proposal.units <= @left[leg])
  claim @contracts == old @contracts
  claim every at, units in @left {
    units == (old @left)[at] - if proposal.legs.has(at) { proposal.units } else { 0 }
  }

  reduce(@contracts, edit @left, proposal)
}

fn reduce(contracts: [Contract], edit left: List<Int>, proposal: Proposal) {
  proved require left.size == contracts.size and is_loop(contracts, proposal.legs)
  claim left.size == contracts.size
  claim left.sum() == old left.sum() - proposal.units * proposal.legs.size
  claim every at, units in left {
    units == (old left)[at] - if proposal.legs.has(at) { proposal.units } else { 0 }
  }

  claim every firm: Text, terms: Terms {
    net_position(contracts, left, firm, terms) == net_position(contracts, old left, firm, terms)
  }

  spec first = contracts[proposal.legs[0]]
  for done, leg in proposal.legs {
    // The legs so far amount to one contract from the first seller to the latest buyer.
    invariant every firm: Text, terms: Terms {
      net_position(contracts, left, firm, terms)
        == net_position(contracts, old left, firm, terms)
          - if done == 0 {
            0
          } else {
            position(
              Contract { ..first, buyer: contracts[proposal.legs[done - 1]].buyer },
              proposal.units,
              firm,
              terms,
            )
          }
    }

    spec before = left
    left[leg] -= proposal.units
    prove every firm: Text, terms: Terms {
      net_position(contracts, left, firm, terms)
        == net_position(contracts, before, firm, terms)
          - position(contracts[leg], proposal.units, firm, terms)
    } by {
      one_reduction(contracts, before, left, leg, proposal.units, firm, terms)
    }
  }
}

proof fn one_reduction(
  contracts: [Contract],
  before: [Int],
  after: [Int],
  leg: Int,
  units: Int,
  firm: Text,
  terms: Terms,
) {
  require before.size == contracts.size, after.size == contracts.size, 0 <= leg < contracts.size
  require every at, left in after {
    left == before[at] - if at == leg { units } else { 0 }
  }

  claim net_position(contracts, after, firm, terms)
    == net_position(contracts, before, firm, terms) - position(contracts[leg], units, firm, terms)

  last = contracts.size - 1
  if leg < last {
    one_reduction(contracts[..last], before[..last], after[..last], leg, units, firm, terms)
  }
}
