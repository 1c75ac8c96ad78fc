// What firms are asked to agree to, and what counts as their agreement.
import ./book { Contract, Units }

// Positions of contracts in the book. Each one's buyer is the seller of the next.
pub type Legs = List<Size>

// Reduces every contract of a loop by the same number of units.
pub data Proposal { number: Int, legs: Legs, units: Units }

// A consent repeats the whole proposal, so it's no good for another loop, another amount or a later
// proposal that looks the same.
pub data Consent { proposal: Proposal, expires: MonotonicTime }

// Consents, by the firm that gave each.
pub type Consents = Map<Text, Consent>

pub spec fn is_loop(contracts: [Contract], legs: [Size]) -> Bool {
  legs.size >= 2
    and (every leg in legs { leg < contracts.size })
    and (every i in 0..legs.size {
      every j in 0..i { legs[i] != legs[j] }
    })
    and (every leg in legs { contracts[leg].terms == contracts[legs[0]].terms })
    and (every i in 1..legs.size { contracts[legs[i - 1]].buyer == contracts[legs[i]].seller })
    and contracts[legs[legs.size - 1]].buyer == contracts[legs[0]].seller
}

pub fn forms_loop(contracts: [Contract], legs: [Size]) -> Bool {
  claim result == is_loop(contracts, legs)

  if legs.size < 2 or legs.any(leg => leg >= contracts.size) { return false }
  for i, leg in legs {
    previous = contracts[legs[if i == 0 { legs.size - 1 } else { i - 1 }]]
    if previous.buyer != contracts[leg].seller { return false }
    if contracts[leg].terms != contracts[legs[0]].terms or legs[..i].has(leg) { return false }
  }

  true
}

pub spec fn has_consented(
  consents: Consents,
  firm: Text,
  proposal: Proposal,
  now: MonotonicTime,
) -> Bool {
  consents.get(firm) is some(consent) and consent.proposal == proposal and now < consent.expires
}

// Both sides of every contract have given their consent to this proposal, and it hasn't expired.
pub spec fn is_agreed(
  contracts: [Contract],
  proposal: Proposal,
  consents: Consents,
  now: MonotonicTime,
) -> Bool {
  every leg in proposal.legs {
    leg < contracts.size
      and has_consented(consents, contracts[leg].seller, proposal, now)
      and has_consented(consents, contracts[leg].buyer, proposal, now)
  }
}
