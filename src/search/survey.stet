// Finds the contracts that can't be on any loop, since they join two strongly connected components.
// This is only for speed: each of them would otherwise cost a walk over the whole book.
import graph { Graph }
import ./sales { Link, Sales }
import ./supply { Supply }
import ./tuning { Tuning }

// Even a turn with no walk takes time, which a survey might have saved.
const steps_per_turn = 4

// Time is measured by the walker's steps so far.
pub type Survey {
  node_count: Size,
  cost: Int,            // Of a survey, in steps.
  covered: List<Bool>,  // Which contracts the latest one counted.
  components: List<u32> = [],
  due: Int = 0,
}

pub fn Survey.new(node_count: Size, leg_count: Size, tuning: Tuning) -> Survey {
  Survey {
    node_count,
    cost: tuning.survey_cost * leg_count,
    covered: List.filled(leg_count, false),
  }
}

pub fn Survey.covers(self, leg: Size) -> Bool { @covered[leg] }

// The survey has to cover every contract that such a loop could use.
pub fn Survey.may_be_on_loop(self, link: Link) -> Bool {
  @components[link.seller] == @components[link.buyer]
}

pub fn Survey.note_turn(edit self) { @due -= steps_per_turn }

pub fn Survey.is_due(self, steps: Int) -> Bool { steps > @due }

// Surveys the contracts that have units free or held. Counting the held ones saves another survey
// each time that one is freed, but it drops fewer, so the next is due sooner.
pub fn Survey.cover_supply<E>(
  edit self,
  links: [Link],
  supply: Supply,
  steps: Int,
  pause: fn() fails E,
) fails E {
  @cover(links, leg => supply.free[leg] > 0 or supply.offers[leg].is_held, pause)
  @due = steps + @cost / 4
}

// Surveys just the contracts that this search may still use.
pub fn Survey.cover_sales<E>(
  edit self,
  links: [Link],
  sales: Sales,
  steps: Int,
  pause: fn() fails E,
) fails E {
  @cover(links, leg => sales.by_leg[leg] is not none, pause)
  @due = steps + @cost
}

fn Survey.cover<E>(edit self, links: [Link], counts: fn(Size) -> Bool, pause: fn() fails E)
    fails E {
  var edges = List<(Int, Int)>()
  for leg, link in links {
    @covered[leg] = counts(leg)
    if @covered[leg] { edges.push((link.seller, link.buyer)) }
  }

  pause()
  whole = Graph.from_edges(@node_count, edges) else panic("links join known nodes")
  pause()
  @components = whole.strongly_connected_components().labels
}
