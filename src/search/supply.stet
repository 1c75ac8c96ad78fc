// What the search has been told of each contract, and how much of that it has yet to use.
import ../book { Units }
import ./pauses { pause_now_and_then }
import ./sales { Rank }

// How a contract stands. If it's out of play, it has nothing free and isn't held.
pub data Offer {
  free: Int = 0,
  is_held: Bool = false,  // Whether open proposals have units of it, which they may free.
  tries_used: Size = 0,
}

pub type Supply {
  pub readonly offers: List<Offer>,
  pub readonly free: List<Int>,  // What each offer has left, after the loops that were found.
  pub readonly ranks: List<Rank>,
  touched: List<Size> = [],  // The contracts that have to be put back as they were offered.
}
  claim @free.size == @offers.size
  // Whatever a search has used will be given back.
  claim every leg, units in @free { units == @offers[leg].free or @touched.has(leg) }
  claim every method except [refill] { @offers == old @offers }

// Each contract has the latest offer for it, or else the one that it had.
pub spec fn has_offers(before: Supply, offers: [(Size, Offer)], after: Supply) -> Bool {
  after.offers.size == before.offers.size
    and every leg, offer in after.offers { offer == latest(offers, leg, before.offers[leg]) }
}

pub spec fn is_all_free(supply: Supply) -> Bool {
  supply.free.size == supply.offers.size
    and every leg, units in supply.free { units == supply.offers[leg].free }
}

spec fn latest(offers: [(Size, Offer)], leg: Int, former: Offer) -> Offer {
  last = offers.last() else return former
  if last.0 == leg { last.1 } else { latest(offers[..offers.size - 1], leg, former) }
}

// A contract with nothing free has this, which is below every other rank.
const unranked = -1

// Ranks order the contracts by the tries that they've used, and then by their place in the book.
// The two are packed into one number, since ranks are compared very often.
fn rank_of(tries_used: Size, leg: Size, leg_count: Size) -> Rank { tries_used * leg_count + leg }

// At first, no contract is in play.
pub fn Supply.new(leg_count: Size) -> Supply {
  claim every offer in result.offers { offer.free == 0 }

  Supply {
    offers: List.filled(leg_count, Offer {}),
    free: List.filled(leg_count, 0),
    ranks: List.filled(leg_count, unranked),
  }
}

// The contracts that may differ from how the last search left them, and those of them that had
// nothing free then but do now.
pub data Refill { changed: List<Size>, freed: List<Size> }

// Takes in the new offers, and gives back the units that the last search used.
pub fn Supply.refill<E>(
  edit self,
  offers: [(Size, Offer)],
  note_rank: fn(Size),
  pause: fn() fails E,
) -> Refill fails E {
  claim if succeeds { has_offers(old self, offers, self) and is_all_free(self) }

  for done, (leg, offer) in offers {
    invariant every at, told in @offers { told == latest(offers[..done], at, (old @offers)[at]) }

    @offers[leg] = offer
    @touched.push(leg)
  }

  var freed = List<Size>()
  for done, leg in @touched {
    invariant every at, units in @free { units == @offers[at].free or @touched[done..].has(at) }

    pause_now_and_then(done, pause)
    offer = @offers[leg]
    if @free[leg] == 0 and offer.free > 0 { freed.push(leg) }
    @free[leg] = offer.free
    rank = if offer.free > 0 { rank_of(offer.tries_used, leg, @offers.size) } else { unranked }
    if replace(edit @ranks[leg], rank) != rank { note_rank(leg) }
  }

  Refill { changed: replace(edit @touched, []), freed }
}

// Uses all that's free around a loop.
pub fn Supply.use_up(edit self, legs: [Size]) {
  claim every leg in legs { 0 < (old @free)[leg] and @free[leg] < (old @free)[leg] }

  units: Units = legs.map(leg => @free[leg]).min() else panic("a loop has contracts")
  for done, leg in legs {
    invariant every at, free in @free {
      if legs[..done].has(at) { free + units <= (old @free)[at] } else { free == (old @free)[at] }
    }

    @free[leg] -= units
    if @free[leg] == 0 { @ranks[leg] = unranked }
    @touched.push(leg)
  }
}

// Has the next refill list this contract as changed.
pub fn Supply.touch(edit self, leg: Size) { @touched.push(leg) }
