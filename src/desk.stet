// The open proposals: the units that they hold, and the consents that they've gathered. Only the
// desk submits to the registry.
import ./book { Contract, Units }
import ./proposal {
  Consent, Consents, Legs, Proposal, forms_loop, has_consented, is_agreed, is_loop,
}
import ./registry { Registry }

pub data Pending { proposal: Proposal, consents: Consents = Map() }

pub type Desk {
  pub readonly registry: Registry,
  pub readonly open: Map<Int, Pending> = Map(),  // By the proposal's number.
  pub readonly free: List<Int>,  // The units of each contract that no open proposal holds.
  pub readonly proposed: Int = 0,
}
  claim @free.size == @registry.left.size
  // Open proposals together never reduce a contract below zero.
  claim every at, left in @registry.left { held(@open, at) <= left }
  // Whatever they don't hold is free for other loops.
  claim every at, free in @free { free == @registry.left[at] - held(@open, at) }
  claim every number, pending in @open {
    number == pending.proposal.number
      and number <= @proposed
      and is_loop(@registry.contracts, pending.proposal.legs)
  }
  claim every _, pending in @open { has_no_stray_consent(pending) }
  // The same in total, which limits how many proposals can be open.
  claim @registry.left.sum() - @free.sum()
    == @open.values().sum(pending => volume(pending.proposal))
  // There's one way to open a proposal, and its amount never changes afterward.
  claim every method except [propose] {
    every number, pending in @open { (old @open).get(number)?.proposal == pending.proposal }
  }

pub spec fn has_no_stray_consent(pending: Pending) -> Bool {
  every _, consent in pending.consents { consent.proposal == pending.proposal }
}

// Whether the open proposal `number` counts `consent` as this firm's.
pub spec fn counts(open: Map<Int, Pending>, number: Int, firm: Text, consent: Consent) -> Bool {
  open.get(number) is some(pending)
    and pending.consents.get(firm) is some(stored)
    and stored == consent
}

// Every consent was there before, so none was made up, extended or moved from another proposal.
pub spec fn adds_no_consent(before: Map<Int, Pending>, after: Map<Int, Pending>) -> Bool {
  every number, pending in after {
    every firm, consent in pending.consents { counts(before, number, firm, consent) }
  }
}

// Any proposal other than `number` is just as it was.
pub spec fn leaves_others(
  before: Map<Int, Pending>,
  after: Map<Int, Pending>,
  number: Int,
) -> Bool {
  every other: Int {
    other == number or identical(after.get(other), before.get(other))
  }
}

pub spec fn has_lapsed(pending: Pending, now: MonotonicTime) -> Bool {
  any _, consent in pending.consents { consent.expires <= now }
}

// The proposal is for exactly the smallest free amount among its contracts.
pub spec fn takes_smallest_free(proposal: Proposal, free: [Int]) -> Bool {
  (every leg in proposal.legs { leg < free.size and proposal.units <= free[leg] })
    and (any leg in proposal.legs { proposal.units == free[leg] })
}

pub spec fn share(proposal: Proposal, at: Int) -> Int {
  if proposal.legs.has(at) { proposal.units } else { 0 }
}

pub spec fn volume(proposal: Proposal) -> Int {
  claim result >= proposal.legs.size

  proposal.units * proposal.legs.size
}

pub spec fn held(open: Map<Int, Pending>, at: Int) -> Int {
  open.values().sum(pending => share(pending.proposal, at))
}

pub fn Desk.new(take registry: Registry) -> Desk {
  claim result.registry == old registry and result.open.is_empty()

  Desk { free: registry.left, registry }
}

// Opens a proposal for all that's free around the loop, under a number that no earlier one had.
// Returns none if nothing is free.
pub fn Desk.propose(edit self, legs: Legs) -> Proposal? {
  // The search isn't proved, so what it finds is checked here.
  require forms_loop(@registry.contracts, legs)
  claim (result is not none) == every leg in legs { (old @free)[leg] > 0 }
  claim if result is some(proposal) {
    proposal.number == old @proposed + 1
      and proposal.legs == legs
      and @proposed == proposal.number
      and @open.get(proposal.number)?.proposal == proposal
      and not (old @open).has(proposal.number)
      and leaves_others(old @open, @open, proposal.number)
  } else {
    identical(self, old self)
  }

  claim @registry == old @registry and adds_no_consent(old @open, @open)
  claim if result is some(proposal) { takes_smallest_free(proposal, old @free) }

  // Firms aren't asked twice for one tear-up: nothing is left of the loop for a second proposal.
  claim any leg in legs { @free[leg] == 0 }

  smallest = legs.map(leg => @free[leg]).min() else panic("a loop has contracts")
  units = try Units.of(smallest)
  @proposed += 1
  proposal = Proposal { number: @proposed, legs, units }
  add_to_legs(edit @free, legs, -units)
  @open[proposal.number] = Pending { proposal }
  proposal
}

// Closes a proposal without reducing anything. Returns none if it had closed already.
pub fn Desk.withdraw(edit self, number: Int) -> Pending? {
  claim (result is not none) == (old @open).has(number) and not @open.has(number)
  claim every at, free in @free {
    free
      == (old @free)[at]
        + if (old @open).get(number) is some(pending) { share(pending.proposal, at) } else { 0 }
  }

  claim @registry == old @registry and adds_no_consent(old @open, @open)
  claim leaves_others(old @open, @open, number)

  pending = try @open.swap_remove(number)
  add_to_legs(edit @free, pending.proposal.legs, pending.proposal.units)
  pending
}

// Notes a firm's consent to an open proposal. If it's the last that was needed, this submits the
// proposal and returns true.
pub fn Desk.add_consent(edit self, firm: Text, consent: Consent, now: MonotonicTime) -> Bool {
  claim every at, left in @registry.left {
    left == (old @registry.left)[at] - if result { share(consent.proposal, at) } else { 0 }
  }

  claim if result { not @open.has(consent.proposal.number) }
  claim leaves_others(old @open, @open, consent.proposal.number)
  claim @free == old @free
    and @proposed == old @proposed
    and @registry.contracts == old @registry.contracts
  claim @open.size == old @open.size - if result { 1 } else { 0 }
  claim @registry.left.sum() <= old @registry.left.sum() - if result { 1 } else { 0 }
  claim every number, pending in @open {
    every party, given in pending.consents {
      (number == consent.proposal.number and party == firm and given == consent)
        or counts(old @open, number, party, given)
    }
  }

  claim result
    == ((old @open).get(consent.proposal.number) is some(pending)
      and pending.proposal == consent.proposal
      and every leg in pending.proposal.legs {
        if @registry.contracts[leg].seller == firm {
          now < consent.expires
        } else {
          has_consented(pending.consents, @registry.contracts[leg].seller, pending.proposal, now)
        }
      })

  number = consent.proposal.number
  edit pending = @open.get(number) else return false
  if pending.proposal != consent.proposal { return false }
  pending.consents[firm] = consent
  if not has_every_consent(@registry.contracts, pending, now) { return false }

  agreed = @open.swap_remove(number) else panic("the proposal is open")
  @registry.submit(agreed.proposal, agreed.consents, now)
  true
}

fn has_every_consent(contracts: [Contract], pending: Pending, now: MonotonicTime) -> Bool {
  proved require is_loop(contracts, pending.proposal.legs), has_no_stray_consent(pending)
  claim result == is_agreed(contracts, pending.proposal, pending.consents, now)

  // Every buyer is the next contract's seller, so the sellers are all of the parties.
  pending.proposal.legs.all(leg => {
    pending.consents.get(contracts[leg].seller) is some(consent) and now < consent.expires
  })
}

fn add_to_legs(edit units: List<Int>, legs: [Size], change: Int) {
  proved require every i in 0..legs.size {
    every j in 0..i { legs[i] != legs[j] }
  }

  claim units.size == (old units).size and units.sum() == old units.sum() + change * legs.size
  claim every at, count in units {
    count == (old units)[at] + if legs.has(at) { change } else { 0 }
  }

  for leg in legs { units[leg] += change }
}
