// Guesses which firm caused an expiry. One expiry can't show whether the consent was too short or
// another firm too slow. But a firm that's at fault keeps turning up among the suspects, while the
// others complete loops.
import ./book { Contract }

pub type Suspicions {
  // For each firm, the expiries that it may have caused since it last completed a loop.
  by_firm: Map<Text, Int> = Map(),
  needs: List<Int>,  // For each contract, how many failed proposals have needed it.
}

pub fn Suspicions.new(leg_count: Size) -> Suspicions {
  Suspicions { needs: List.filled(leg_count, 0) }
}

pub fn Suspicions.add(edit self, suspects: [Text]) {
  for firm in suspects { @by_firm.increment(firm) }
}

pub fn Suspicions.clear(edit self, firms: [Text]) {
  for firm in firms { @by_firm.swap_remove(firm) }
}

pub fn Suspicions.note_failure(edit self, legs: [Size]) {
  for leg in legs { @needs[leg] += 1 }
}

// The suspects are parties to the loop, and have been added. A tie spares the firm whose contract
// has been needed most, since setting that aside would lose most.
pub fn Suspicions.most_suspected(
  self,
  suspects: [Text],
  contracts: [Contract],
  legs: [Size],
) -> Text {
  claim suspects.has(result)

  chosen = suspects.max_by(firm => {
    own = legs.filter(leg => contracts[leg].seller == firm or contracts[leg].buyer == firm)
    need = own.map(leg => @needs[leg]).max() else panic("a party has contracts in the loop")
    (@by_firm[firm], -need)
  })

  chosen else panic("an expired consent has a firm")
}
