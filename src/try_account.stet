// The account of each contract's tries. One firm pays for each proposal that fails, with a try of
// each of its contracts in the loop. That's what limits the number of proposals in a run.
part try_account_rules

import ./book { Contract }
import ./proposal { Legs, is_loop }
import ./suspicions { Suspicions }

pub type Tries = Int where it >= 1

// An expiry that a suspect has paid for. If one of the `awaited` firms falls silent, that firm pays
// instead, and then none is awaited.
pub data Charge { legs: Legs, payer: Text, awaited: List<Text> }

pub type TryAccount {
  pub readonly limit: Tries,
  pub readonly used: List<Size>,  // By each contract.
  pub readonly charges: List<Charge> = [],  // The expiries that awaited a firm yet to answer.
  charges_awaiting: Map<Text, List<Size>> = Map(),  // For each firm, positions in `charges`.
  suspicions: Suspicions,
  // Tries are given back when a firm falls silent, so the proved limit on proposals starts afresh.
  pub readonly silences: Size = 0,
  pub readonly used_at_last_silence: ProofOnly<List<Size>>,
}
  claim @used_at_last_silence.size == @used.size
  // No charge will be missed when a firm falls silent.
  claim every at, charge in @charges {
    every firm in charge.awaited { is_listed(@charges_awaiting, firm, at) }
  }

pub fn TryAccount.new(leg_count: Size, limit: Tries) -> TryAccount {
  used = List<Size>.filled(leg_count, 0)
  TryAccount {
    limit,
    used_at_last_silence: proof_only(used),
    used,
    suspicions: Suspicions.new(leg_count),
  }
}

pub fn TryAccount.is_used_up(self, at: Size) -> Bool { @used[at] >= @limit }

pub fn TryAccount.note_agreement(edit self, parties: [Text]) { @suspicions.clear(parties) }

// Has a firm pay for a loop that failed.
pub fn TryAccount.pay(edit self, contracts: [Contract], legs: [Size], payer: Text) {
  proved require @used.size == contracts.size and is_loop(contracts, legs)
  claim identical(self, TryAccount { ..old self, used: @used, suspicions: @suspicions })
  claim @used.sum() > old @used.sum()
  claim every at, used in @used { used == (old @used)[at] + cost(contracts, legs, payer, at) }

  @suspicions.note_failure(legs)
  change_tries(edit @used, contracts, legs, payer, 1)
}

// What's known of a proposal that has expired.
pub data Lapse {
  legs: Legs,
  suspects: List<Text>,  // The firms that were still awaited, and the one whose consent expired.
  unheard: List<Text>,   // The awaited firms that have answered nothing in the run.
}

// An awaited firm that's silent is to pay for the expiry. Otherwise a suspect is, but the charge is
// kept in case one falls silent later.
pub fn TryAccount.choose_payer(
  edit self,
  contracts: [Contract],
  lapse: Lapse,
  silent: Set<Text>,
) -> Text {
  claim if lapse.unheard.any(firm => silent.has(firm)) {
    lapse.unheard.has(result) and silent.has(result) and @charges == old @charges
  } else {
    lapse.suspects.has(result)
      and if lapse.unheard.is_empty() {
        @charges == old @charges
      } else {
        @charges
          == old @charges + [Charge { legs: lapse.legs, payer: result, awaited: lapse.unheard }]
      }
  }

  claim identical(self, TryAccount {
    ..old self,
    suspicions: @suspicions,
    charges: @charges,
    charges_awaiting: @charges_awaiting,
  })

  @suspicions.add(lapse.suspects)
  if lapse.unheard.first_where(firm => silent.has(firm)) is some(firm) { return firm }

  payer = @suspicions.most_suspected(lapse.suspects, contracts, lapse.legs)
  if not lapse.unheard.is_empty() {
    list_under(edit @charges_awaiting, lapse.unheard, @charges.size)
    @charges.push(Charge { legs: lapse.legs, payer, awaited: lapse.unheard })
  }

  payer
}

// Has a firm that has fallen silent pay for the expiries that waited for it, and gives the others
// their tries back.
pub fn TryAccount.pass_charges_to(edit self, contracts: [Contract], firm: Text) {
  proved require @used.size == contracts.size
  proved require every charge in @charges { is_loop(contracts, charge.legs) }
  claim @used.size == contracts.size and @limit == old @limit and @charges.size == old @charges.size
  claim @silences == old @silences + 1 and @used_at_last_silence == @used
  claim every at, charge in @charges { is_passed_on((old @charges)[at], charge, firm) }
  claim every at, used in @used {
    used - charged(contracts, @charges, at)
      == (old @used)[at] - charged(contracts, old @charges, at)
  }

  waiting = @charges_awaiting.swap_remove(firm) else []
  for done, position in waiting {
    invariant every at, charge in @charges {
      if waiting[..done].has(at) {
        is_passed_on((old @charges)[at], charge, firm)
      } else {
        charge == (old @charges)[at]
      }
    }

    // The tries move just as the charges do.
    invariant every at, used in @used {
      used - charged(contracts, @charges, at)
        == (old @used)[at] - charged(contracts, old @charges, at)
    }

    charge = @charges[position]
    if not charge.awaited.has(firm) { continue }
    change_tries(edit @used, contracts, charge.legs, charge.payer, -1)
    change_tries(edit @used, contracts, charge.legs, firm, 1)
    @charges[position] = Charge { legs: copy charge.legs, payer: firm, awaited: [] }
  }

  @silences += 1
  @used_at_last_silence = proof_only(@used)
}

fn list_under(edit index: Map<Text, List<Size>>, firms: [Text], position: Size) {
  claim every firm: Text, at: Size {
    is_listed(index, firm, at)
      == (is_listed(old index, firm, at) or (firms.has(firm) and at == position))
  }

  for done, next in firms {
    invariant every firm: Text, at: Size {
      is_listed(index, firm, at)
        == (is_listed(old index, firm, at) or (firms[..done].has(firm) and at == position))
    }

    index.get_or_insert(next, []).push(position)
  }
}

// Changes how many tries each of a firm's contracts in a loop has used.
fn change_tries(
  edit tries_used: List<Size>,
  contracts: [Contract],
  legs: [Size],
  firm: Text,
  change: Int,
) {
  proved require tries_used.size == contracts.size and is_loop(contracts, legs)
  claim tries_used.size == contracts.size
  claim if change > 0 { tries_used.sum() > old tries_used.sum() }
  claim every at, used in tries_used {
    used == (old tries_used)[at] + change * cost(contracts, legs, firm, at)
  }

  var is_party = false
  for leg in legs {
    invariant if change > 0 {
      tries_used.sum() >= old tries_used.sum() + if is_party { 1 } else { 0 }
    }

    if contracts[leg].seller == firm or contracts[leg].buyer == firm {
      tries_used[leg] += change
      is_party = true
    }
  }

  if not is_party { panic("only the parties to a proposal are asked about it") }
}
