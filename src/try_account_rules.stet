// The terms that the account's claims use. They call none of its code.
part of try_account

// A failed loop costs a try to each of its contracts that the firm that pays is a party to.
pub spec fn cost(contracts: [Contract], legs: [Size], payer: Text, at: Int) -> Int {
  contract = contracts.get(at) else return 0
  if legs.has(at) and (contract.seller == payer or contract.buyer == payer) { 1 } else { 0 }
}

// The tries that the kept charges account for.
pub spec fn charged(contracts: [Contract], charges: [Charge], at: Int) -> Int {
  charges.sum(charge => cost(contracts, charge.legs, charge.payer, at))
}

// If the expiry waited for this firm, the firm now pays for it, for good.
pub spec fn is_passed_on(before: Charge, after: Charge, firm: Text) -> Bool {
  if before.awaited.has(firm) {
    after.legs == before.legs and after.payer == firm and after.awaited.is_empty()
  } else {
    after == before
  }
}

spec fn is_listed(index: Map<Text, List<Size>>, firm: Text, at: Int) -> Bool {
  index.get(firm) is some(listed) and listed.has(at)
}

pub spec fn keeps_charges(before: [Charge], after: [Charge]) -> Bool {
  before.size <= after.size and every at, charge in before { after[at] == charge }
}
