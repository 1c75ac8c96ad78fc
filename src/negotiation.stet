// Decides what to propose, and what each reply means for the proposals that follow. It uses no
// port: the time is passed in.
//
// This module deals with replies and expiries. The desk has the open proposals, try_account has who
// paid for those that failed, and untold has the news for the next search.
part negotiation_rules

import ./book { Contract }
import ./desk {
  Desk, Pending, adds_no_consent, counts, has_lapsed, leaves_others, share, takes_smallest_free,
}
import ./failed_loops { FailedLoops, extends }
import ./firms { Reply }
import ./proposal { Consent, Legs, Proposal, has_consented, is_loop }
import ./registry { Registry }
import ./search { News }
import ./search/supply { Offer }
import ./try_account { Lapse, Tries, TryAccount, charged, cost, is_passed_on, keeps_charges }
import ./untold { Untold }

// How a proposal ended, and which firm's reply ended it. Another firm, which was still awaited,
// may pay for an expiry.
pub type Outcome = submitted | refused(Text) | unanswered(Text) | expired(firm: Text, payer: Text)

pub data Closed { proposal: Proposal, outcome: Outcome }

data Expiry { at: MonotonicTime, number: Int, firm: Text }

pub type Negotiation {
  pub readonly desk: Desk,
  pub readonly tries: TryAccount,
  failed: FailedLoops,
  pub readonly untold: Untold = Untold.new(),
  answered: Set<Text> = Set(),
  pub readonly silent: Set<Text> = Set(),  // Firms that missed a deadline and have never answered.
  expiries: Heap<Expiry> = Heap(),  // This may still have some for proposals that have closed.
}
  claim @tries.used.size == @desk.free.size
  // Each proposal that has closed took a try or some units, and there are only so many of those.
  // Tries are given back only when a firm falls silent, which none does twice.
  claim @desk.proposed - @desk.open.size
    <= @tries.silences * allowance(@desk.registry.contracts, @tries.limit)
      + (@tries.used.sum() - @tries.used_at_last_silence.sum())
      + @desk.registry.contracts.sum(contract => contract.units)
      - @desk.registry.left.sum()
  claim @tries.silences <= @silent.size + @answered.size
  // Since then, a contract has gone past its tries only by proposals that were open already.
  claim every at, used in @tries.used {
    used - @tries.used_at_last_silence[at] < @tries.limit + @desk.free[at]
  }
  // No expiry that waited for a silent firm is still charged to another.
  claim every charge in @tries.charges {
    is_loop(@desk.registry.contracts, charge.legs)
      and every firm in charge.awaited { not @silent.has(firm) }
  }
  // No consent's expiry is forgotten.
  claim is_heap(@expiries.items(), is_sooner)
  claim every number, pending in @desk.open {
    every firm, consent in pending.consents {
      @expiries.items().has(Expiry { at: consent.expires, number, firm })
    }
  }
  claim every method {
    @tries.limit == old @tries.limit and @desk.registry.contracts == old @desk.registry.contracts
  }
  // Only a proposal that fails uses up tries.
  claim every pub method except [hear, expire] {
    @tries.used == old @tries.used and @tries.charges == old @tries.charges
  }
  // Whatever could make room for a loop, or drop one that was found, calls for another search.
  claim every method except [take_news] {
    @untold.calls_for_search
      or (not old @untold.calls_for_search
        and identical(@silent, old @silent)
        and @tries.used == old @tries.used
        and identical(@failed, old @failed)
        and every at, free in @desk.free { free <= (old @desk.free)[at] })
  }
  // The search is told of every contract whose offer changes.
  claim every method except [take_news] {
    every at in 0..@tries.used.size {
      @untold.has_change_to(at)
        or (not (old @untold).has_change_to(at)
          and @desk.free[at] == (old @desk.free)[at]
          and @tries.used[at] == (old @tries.used)[at]
          and identical(@silent, old @silent))
    }
  }
  // No failed loop is forgotten, and only `take_news` counts one as told.
  claim @untold.failures_told <= @failed.loops.size
  claim every method { extends(@failed.loops.keys(), old @failed.loops.keys()) }
  claim every method except [take_news] { @untold.failures_told == old @untold.failures_told }
  // A firm that has answered is never listed as silent.
  claim every firm in @silent { not @answered.has(firm) }
  claim every method except [hear, note_answer, declare_silent] {
    identical(@silent, old @silent)
      and identical(@answered, old @answered)
      and @tries.silences == old @tries.silences
      and @tries.used_at_last_silence == old @tries.used_at_last_silence
  }
  // Only a reply can add a consent, or change the registry.
  claim every method except [hear, add_consent] {
    @desk.registry == old @desk.registry and adds_no_consent(old @desk.open, @desk.open)
  }

// Whatever the firms answer and the search finds, a run can make only so many proposals.
pub proof fn proposals_are_limited(talks: Negotiation) {
  claim talks.desk.proposed
    <= (talks.tries.silences + 1) * allowance(talks.desk.registry.contracts, talks.tries.limit)
  claim talks.tries.silences <= talks.silent.size + talks.answered.size

  // The open proposals are limited by the units that they hold, and the failed ones by the tries.
  prove talks.desk.open.size <= talks.desk.registry.left.sum() - talks.desk.free.sum()

  tries_are_limited(
    talks.tries.used, talks.tries.used_at_last_silence, talks.desk.free, talks.tries.limit,
  )
}

proof fn tries_are_limited(used: [Size], earlier: [Size], free: [Int], limit: Int) {
  require earlier.size == used.size, free.size == used.size
  require every at, count in used { count - earlier[at] < limit + free[at] }
  claim used.sum() - earlier.sum() <= used.size * limit + free.sum()

  last = used.size - 1
  if last >= 0 {
    tries_are_limited(used[..last], earlier[..last], free[..last], limit)
  }
}

// The registry may have loops from earlier runs. Nothing else carries over from those.
pub fn Negotiation.new(take registry: Registry, tries: Tries) -> Negotiation {
  claim result.desk.registry == old registry and result.desk.open.is_empty()
  claim result.tries.limit == tries and every used in result.tries.used { used == 0 }
  claim result.untold.calls_for_search and result.silent.is_empty() and result.answered.is_empty()
  claim result.tries.silences == 0 and result.untold.failures_told == 0
  claim every at in 0..result.desk.free.size { result.untold.has_change_to(at) }

  Negotiation {
    failed: FailedLoops.new(registry.contracts.size),
    tries: TryAccount.new(registry.contracts.size, tries),
    desk: Desk.new(registry),
  }
}

pub fn Negotiation.is_set_aside(self, at: Size) -> Bool { @tries.is_used_up(at) }

fn Negotiation.may_propose(self, at: Size) -> Bool {
  contract = @desk.registry.contracts[at]
  not @is_set_aside(at) and not @silent.has(contract.seller) and not @silent.has(contract.buyer)
}

// Returns what has changed since the last search, for the next one.
pub fn Negotiation.take_news(edit self) -> News {
  claim terminates

  // The search is offered the free units of a contract that's in play, and none of any other.
  claim every at in 0..@tries.used.size {
    if (old @untold).has_change_to(at) { result.offers.any(entry => entry.0 == at) }
  }

  claim every (at, offer) in result.offers {
    offer.free == if @is_in_play(at) { @desk.free[at] } else { 0 }
  }

  // It's told of every loop that has failed since it was last told.
  claim result.failed == @failed.loops.keys()[old @untold.failures_told..]
  claim @untold.failures_told == @failed.loops.size

  claim identical(self, Negotiation { ..old self, untold: @untold })
  claim not @untold.calls_for_search

  legs = @untold.changed_legs(@desk.free.size)
  failed = @failed.after(@untold.failures_told)
  @untold.clear(@failed.loops.size)
  News { offers: legs.map(at => (at, @offer(at))), failed }
}

fn Negotiation.offer(self, at: Size) -> Offer {
  if not @may_propose(at) { return Offer {} }

  // A refusal doesn't say which of the firm's two contracts was the trouble. Letting those with
  // most tries left go first keeps the bad one from using up the other's tries.
  free = @desk.free[at]
  Offer { free, is_held: free < @desk.registry.left[at], tries_used: @tries.used[at] }
}

// Opens a proposal for a loop from the latest search, unless a reply has ruled it out since or it
// has nothing free. An earlier loop takes more than the search expected only if units were freed
// after that began, so whenever that leaves this one nothing, another search is already due.
pub fn Negotiation.propose(edit self, legs: Legs) -> Proposal? {
  claim terminates
  claim (result is not none)
    == ((every leg in legs { (old self).is_in_play(leg) and (old @desk.free)[leg] > 0 })
      and not (old @failed).has(legs))
  claim if result is some(proposal) {
    proposal.legs == legs
      and takes_smallest_free(proposal, old @desk.free)
      and @desk.open.get(proposal.number)?.proposal == proposal
  } else {
    // A loop that isn't proposed loses no try, and doesn't count as failed.
    identical(self, old self)
  }

  if not legs.all(leg => @may_propose(leg)) or @failed.has(legs) { return none }

  // allow(slow-guard): the desk checks each loop once, and loops are short.
  proposal = try @desk.propose(legs)
  @untold.note_taken(legs)
  proposal
}

pub fn Negotiation.parties(self, proposal: Proposal) -> List<Text> {
  proposal.legs.map(leg => @desk.registry.contracts[leg].seller)
}

// Returns the proposal that this reply closed, if any. A reply to one that has closed already still
// shows whether the firm answers.
pub fn Negotiation.hear(edit self, reply: Reply, now: MonotonicTime) -> Closed? {
  claim terminates

  // A consent is credited only to the firm that gave it, and only for the proposal that it names.
  claim every number, pending in @desk.open {
    every firm, consent in pending.consents {
      counts(old @desk.open, number, firm, consent)
        or (firm == reply.firm and number == reply.number and reply.answer == :consent(consent))
    }
  }

  // A proposal is submitted just when this reply is the last consent that it needed.
  claim (result?.outcome == :submitted) == completes(old @desk, reply, now)
  claim every at, left in @desk.registry.left {
    left == (old @desk.registry.left)[at] - units_reduced(result, at)
  }

  // Anything but consent closes an open proposal, marks its loop as failed and frees its units.
  claim if result is some(closed) and closed.outcome is not :submitted {
    @failed.includes(closed.proposal.legs)
  }

  claim follows_from(old @desk.open, @desk.open, reply, result)
  claim leaves_others(old @desk.open, @desk.open, reply.number)
  claim every at, free in @desk.free { free == (old @desk.free)[at] + units_freed(result, at) }
  claim every at, used in @tries.used {
    used
      == (old @tries.used)[at]
        + tries_paid(@desk.registry.contracts, result, at)
        + charged(@desk.registry.contracts, @tries.charges, at)
        - charged(@desk.registry.contracts, old @tries.charges, at)
  }

  claim notes_presence(old self, self, reply) and passes_charges(old self, self, reply.firm)

  if reply.answer is not :silence {
    @note_answer(reply.firm)
  } else if not @answered.has(reply.firm) and not @silent.has(reply.firm) {
    @declare_silent(reply.firm)
  }

  pending = try @desk.open.get(reply.number)
  match reply.answer {
    :consent(consent) if consent.proposal == pending.proposal => {
      if not @add_consent(reply.firm, consent, now) { return none }
      @untold.note_taken(consent.proposal.legs)
      @tries.note_agreement(@parties(consent.proposal))
      Closed { proposal: consent.proposal, outcome: :submitted }
    }
    // To consent to something else is to refuse what was asked.
    :consent(_) | :refusal => @abandon(reply.number, reply.firm, :refused(reply.firm))
    :silence => @abandon(reply.number, reply.firm, :unanswered(reply.firm))
  }
}

// Hands a consent to the desk, and watches for its expiry. Returns true if it was the last needed.
fn Negotiation.add_consent(edit self, firm: Text, consent: Consent, now: MonotonicTime) -> Bool {
  claim identical(self, Negotiation { ..old self, desk: @desk, expiries: @expiries })

  if @desk.add_consent(firm, consent, now) { return true }
  expiry = Expiry { at: consent.expires, number: consent.proposal.number, firm }
  spec before = @expiries.items() + [expiry]
  @expiries.push(expiry, is_sooner)
  prove every one in before { @expiries.items().has(one) }
  false
}

// A firm that was silent is let back into new loops.
fn Negotiation.note_answer(edit self, firm: Text) {
  @answered.add(firm)
  if @silent.swap_remove(firm) { @untold.note_change_to_all() }
}

// Leaves a firm out of new loops, and has it pay for the expiries that waited for it.
fn Negotiation.declare_silent(edit self, firm: Text) {
  proved require not @answered.has(firm) and not @silent.has(firm)
  claim every other: Text {
    @silent.has(other) == ((old @silent).has(other) or other == firm)
  }

  claim identical(@answered, old @answered) and passes_charges(old self, self, firm)
  claim identical(@desk, old @desk) and identical(@expiries, old @expiries)
  claim every at, used in @tries.used {
    used - charged(@desk.registry.contracts, @tries.charges, at)
      == (old @tries.used)[at] - charged(@desk.registry.contracts, old @tries.charges, at)
  }

  proof tries_are_limited(@tries.used, @tries.used_at_last_silence, @desk.free, @tries.limit)
  @tries.pass_charges_to(@desk.registry.contracts, firm)
  @silent.add(firm)
  @untold.note_change_to_all()
}

// Returns the time by which `expire` should next be called.
pub fn Negotiation.next_expiry(self) -> MonotonicTime? {
  claim every _, pending in @desk.open {
    every _, consent in pending.consents { result is some(at) and at <= consent.expires }
  }

  @expiries.peek()?.at
}

pub fn Negotiation.expire(edit self, now: MonotonicTime) -> List<Closed> {
  claim terminates

  // It closes every proposal that has an expired consent, and touches no other.
  claim every number, pending in old @desk.open {
    if has_lapsed(pending, now) {
      not @desk.open.has(number)
    } else {
      identical(@desk.open.get(number), pending)
    }
  }

  claim every number, _ in @desk.open { (old @desk.open).has(number) }
  claim every closed in result { is_fair_expiry(old @desk.open, closed, now) }
  claim every closed in result { @failed.includes(closed.proposal.legs) }

  // A firm that's silent now pays for the expiry, and one that falls silent later will.
  claim every closed in result { @spares_others(old @desk.open, closed) }
  claim keeps_charges(old @tries.charges, @tries.charges)
  claim every at, free in @desk.free {
    free == (old @desk.free)[at] + result.sum(closed => units_freed(closed, at))
  }

  claim every at, used in @tries.used {
    used
      == (old @tries.used)[at]
        + result.sum(closed => tries_paid(@desk.registry.contracts, closed, at))
  }

  var closed = List<Closed>()
  while @next_expiry() is some(at) and at <= now {
    decreases @expiries.size
    invariant every number, pending in @desk.open {
      identical((old @desk.open).get(number), pending)
    }

    invariant every number, pending in old @desk.open {
      @desk.open.has(number) or has_lapsed(pending, now)
    }

    invariant @desk.registry == old @desk.registry
    invariant every leg, free in @desk.free {
      free == (old @desk.free)[leg] + closed.sum(one => units_freed(one, leg))
    }

    invariant every leg, used in @tries.used {
      used
        == (old @tries.used)[leg]
          + closed.sum(one => tries_paid(@desk.registry.contracts, one, leg))
    }

    invariant every one in closed { is_fair_expiry(old @desk.open, one, now) }
    invariant every one in closed { @spares_others(old @desk.open, one) }
    invariant every one in closed { @failed.includes(one.proposal.legs) }
    invariant extends(@failed.loops.keys(), old @failed.loops.keys())
    invariant keeps_charges(old @tries.charges, @tries.charges)

    if @expire_first(proof_only(now)) is some(one) { closed.push(one) }
  }

  closed
}

// Takes the soonest expiry off the heap, and closes its proposal if that still rests on the
// consent.
fn Negotiation.expire_first(edit self, now: ProofOnly<MonotonicTime>) -> Closed? {
  proved require @next_expiry() is some(at) and at <= now
  claim @expiries.size < old @expiries.size and keeps_charges(old @tries.charges, @tries.charges)
  claim if result is some(one) {
    is_fair_expiry(old @desk.open, one, now)
      and @spares_others(old @desk.open, one)
      and @failed.includes(one.proposal.legs)
      and not @desk.open.has(one.proposal.number)
      and leaves_others(old @desk.open, @desk.open, one.proposal.number)
  } else {
    identical(@desk, old @desk)
  }

  claim every at, free in @desk.free { free == (old @desk.free)[at] + units_freed(result, at) }
  claim every at, used in @tries.used {
    used == (old @tries.used)[at] + tries_paid(@desk.registry.contracts, result, at)
  }

  expiry = copy @expiries.peek() else panic("the heap has an expiry")
  var closed: Closed? = none
  if @desk.open.get(expiry.number) is some(pending)
      and pending.consents.get(expiry.firm)?.expires == expiry.at {
    payer = @choose_payer(pending, expiry.firm)
    closed = @abandon(expiry.number, payer, :expired(expiry.firm, payer))
  }

  @expiries.pop(is_sooner)
  closed
}

fn Negotiation.choose_payer(edit self, pending: Pending, expired: Text) -> Text {
  proved require is_loop(@desk.registry.contracts, pending.proposal.legs)
  claim result == expired or not pending.consents.has(result)
  claim @is_fair_payer(pending, result)
  claim keeps_charges(old @tries.charges, @tries.charges)
  claim identical(self, Negotiation { ..old self, tries: @tries })
  claim @tries.used == old @tries.used

  awaited = @parties(pending.proposal).filter(firm => not pending.consents.has(firm))
  lapse = Lapse {
    legs: pending.proposal.legs,
    unheard: awaited.filter(firm => not @answered.has(firm)),
    suspects: awaited + [expired],
  }

  @tries.choose_payer(@desk.registry.contracts, lapse, @silent)
}

fn is_sooner(a: Expiry, b: Expiry) -> Bool { (a.at, a.number) < (b.at, b.number) }

// Closes an open proposal that has failed, and frees its contracts for other loops.
fn Negotiation.abandon(edit self, number: Int, payer: Text, outcome: Outcome) -> Closed {
  claim (old @desk.open).get(number)?.proposal == result.proposal and result.outcome == outcome
  claim not @desk.open.has(number) and leaves_others(old @desk.open, @desk.open, number)
  claim every at, free in @desk.free { free == (old @desk.free)[at] + share(result.proposal, at) }
  claim @desk.registry == old @desk.registry and @tries.charges == old @tries.charges
  claim every at, used in @tries.used {
    used == (old @tries.used)[at] + cost(@desk.registry.contracts, result.proposal.legs, payer, at)
  }

  claim identical(self, Negotiation {
    ..old self,
    desk: @desk,
    untold: @untold,
    failed: @failed,
    tries: @tries,
  })

  claim @untold.calls_for_search and @failed.includes(result.proposal.legs)

  pending = @desk.withdraw(number) else panic("the proposal is open")
  @failed.add(pending.proposal.legs)
  @untold.note_freed(pending.proposal.legs)
  @tries.pay(@desk.registry.contracts, pending.proposal.legs, payer)
  Closed { proposal: pending.proposal, outcome }
}
