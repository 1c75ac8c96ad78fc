// The terms that the negotiation's claims use. They call none of its code.
part of negotiation

pub spec fn Negotiation.is_out_of_tries(self, at: Int) -> Bool {
  0 <= at < @tries.used.size and @tries.used[at] >= @tries.limit
}

// Neither of the contract's firms is silent, and it has a try left.
spec fn Negotiation.is_in_play(self, at: Int) -> Bool {
  0 <= at < @tries.used.size
    and not @is_out_of_tries(at)
    and not @silent.has(@desk.registry.contracts[at].seller)
    and not @silent.has(@desk.registry.contracts[at].buyer)
}

// With this reply, every party to its proposal has given an unexpired consent to it.
spec fn completes(desk: Desk, reply: Reply, now: MonotonicTime) -> Bool {
  desk.open.get(reply.number) is some(pending)
    and reply.answer is :consent(consent)
    and consent.proposal == pending.proposal
    and every leg in pending.proposal.legs {
      if desk.registry.contracts[leg].seller == reply.firm {
        now < consent.expires
      } else {
        has_consented(pending.consents, desk.registry.contracts[leg].seller, pending.proposal, now)
      }
    }
}

// A reply to an open proposal either closes it, or joins the consents that it had.
spec fn follows_from(
  before: Map<Int, Pending>,
  after: Map<Int, Pending>,
  reply: Reply,
  closed: Closed?,
) -> Bool {
  pending = before.get(reply.number) else return closed is none and not after.has(reply.number)
  if closed is some(ended) {
    return not after.has(reply.number)
      and ended.proposal == pending.proposal
      and ended.outcome == (objection(reply, pending.proposal) else :submitted)
  }

  reply.answer is :consent(given)
    and given.proposal == pending.proposal
    and counts(after, reply.number, reply.firm, given)
    and every firm, consent in pending.consents {
      firm == reply.firm or counts(after, reply.number, firm, consent)
    }
}

// Any answer is remembered, even to a proposal that has closed. A firm is silent just if it has let
// a wait pass and has never answered.
spec fn notes_presence(before: Negotiation, after: Negotiation, reply: Reply) -> Bool {
  every firm: Text {
    after.answered.has(firm)
        == (before.answered.has(firm) or (firm == reply.firm and reply.answer is not :silence))
      and after.silent.has(firm)
        == ((before.silent.has(firm) or firm == reply.firm) and not after.answered.has(firm))
  }
}

spec fn objection(reply: Reply, proposal: Proposal) -> Outcome? {
  match reply.answer {
    :consent(consent) if consent.proposal == proposal => none
    :consent(_) | :refusal => :refused(reply.firm)
    :silence => :unanswered(reply.firm)
  }
}

// The firm's consent had expired, and either that firm pays or one that hadn't consented.
spec fn is_fair_expiry(open: Map<Int, Pending>, closed: Closed, now: MonotonicTime) -> Bool {
  open.get(closed.proposal.number) is some(pending)
    and pending.proposal == closed.proposal
    and closed.outcome is :expired(firm, payer)
    and pending.consents.get(firm) is some(consent)
    and consent.expires <= now
    and (payer == firm or not pending.consents.has(payer))
}

spec fn units_reduced(closed: Closed?, at: Int) -> Int {
  if closed is some(ended) and ended.outcome is :submitted { share(ended.proposal, at) } else { 0 }
}

spec fn units_freed(closed: Closed?, at: Int) -> Int {
  if closed is some(ended) and ended.outcome is not :submitted {
    share(ended.proposal, at)
  } else {
    0
  }
}

spec fn tries_paid(contracts: [Contract], closed: Closed?, at: Int) -> Int {
  ended = closed else return 0
  match ended.outcome {
    :submitted => 0
    :refused(firm) | :unanswered(firm) | :expired(_, firm) =>
      cost(contracts, ended.proposal.legs, firm, at)
  }
}

// The charges change only when a firm falls silent, and then just those that waited for it.
spec fn passes_charges(before: Negotiation, after: Negotiation, firm: Text) -> Bool {
  (was, now) = (before.tries, after.tries)
  if after.silent.has(firm) and not before.silent.has(firm) {
    now.silences == was.silences + 1
      and now.charges.size == was.charges.size
      and every at, charge in now.charges { is_passed_on(was.charges[at], charge, firm) }
  } else {
    now.silences == was.silences and now.charges == was.charges
  }
}

spec fn Negotiation.spares_others(self, open: Map<Int, Pending>, closed: Closed) -> Bool {
  open.get(closed.proposal.number) is some(pending)
    and closed.outcome is :expired(_, payer)
    and @is_fair_payer(pending, payer)
}

// If the proposal was waiting for a firm that hasn't answered, then an awaited firm that's silent
// pays, or else the charge is kept for that firm to take over.
spec fn Negotiation.is_fair_payer(self, pending: Pending, payer: Text) -> Bool {
  every leg in pending.proposal.legs {
    @desk.registry.contracts.get(leg) is some(contract)
      and (pending.consents.has(contract.seller)
        or @answered.has(contract.seller)
        or (@silent.has(payer) and not pending.consents.has(payer))
        or @has_charge(pending.proposal.legs, payer, contract.seller))
  }
}

spec fn Negotiation.has_charge(self, legs: [Size], payer: Text, awaited: Text) -> Bool {
  any charge in @tries.charges {
    charge.legs == legs and charge.payer == payer and charge.awaited.has(awaited)
  }
}

// The book's tries and units in all.
pub spec fn allowance(contracts: [Contract], tries: Int) -> Int {
  contracts.size * tries + contracts.sum(contract => contract.units)
}
