// Decides which contracts are worth keeping forks for, and keeps those up to date. Forks pay off
// for a contract that has turn after turn, with a long history and few changes in between.
import ./forks { Forks }
import ./histories { Histories }
import ./sales { Rank, Sale }
import ./tuning { Tuning }

pub type ForkCache {
  tuning: Tuning,
  changes: Int = 0,                 // How many times a rank has been changed.
  turns: Map<Size, Turn> = Map(),   // The latest of each contract that has failed loops.
  forks: Map<Size, Forks> = Map(),  // For the contracts that have had many quiet turns in a row.
}

// A contract's turn is quiet if keeping up with the changes since its last would have cost less
// than going through its history again.
data Turn {
  rank: Rank,
  changes: Int = 0,
  quiet_in_a_row: Int = 0,
  // In its latest turn without forks. Each costs about as much as a change.
  piles_hidden: Size = 0,
  spent: Int = 0,  // On going through its history since it last used its forks, in entries.
}

pub fn ForkCache.new(tuning: Tuning) -> ForkCache { ForkCache { tuning } }

pub fn ForkCache.forks_of(self, first: Size) -> edit Forks { @forks[first] }

pub fn ForkCache.note_rank(edit self, leg: Size) {
  @changes += 1
  for _, edit forks in @forks { forks.note_rank(leg) }
}

// A contract's sale has changed from `former` to `sale`.
pub fn ForkCache.note_sale(edit self, former: Sale?, sale: Sale?) {
  for _, edit forks in @forks {
    if former is some(removed) { forks.note_sale(removed, is_added: false) }
    if sale is some(added) { forks.note_sale(added, is_added: true) }
  }
}

pub fn ForkCache.note_hidden_piles(edit self, first: Size, count: Size) {
  @turns[first].piles_hidden += count
}

// Drops the forks that cost more to keep up than they save.
pub fn ForkCache.drop_stale(edit self, histories: Histories) {
  for first in @forks.keys() {
    if not @is_quiet(first, histories.get(first).size) { @forks.swap_remove(first) }
  }
}

// Notes that it's the turn of a contract that has failed loops. Returns whether to take the turn by
// forks, which it gets if it has had enough quiet turns.
pub fn ForkCache.begin_turn(edit self, first: Sale, history_size: Size, ranks: [Rank]) -> Bool {
  if @turns.get(first.leg)?.rank == first.rank and @is_quiet(first.leg, history_size) {
    @turns[first.leg].quiet_in_a_row += 1
  } else {
    @turns[first.leg] = Turn { rank: first.rank }
    @forks.swap_remove(first.leg)
  }

  edit turn = @turns[first.leg]
  turn.changes = @changes
  if turn.quiet_in_a_row >= @tuning.quiet_turns_before_forks {
    edit forks = @forks.get_or_insert_by(first.leg, () => Forks.new(first, @tuning.most_to_hide))

    // Many reviews are put off until doing without has cost as much, since they may be undone.
    turn.spent += history_size + turn.piles_hidden * @tuning.change_cost
    if forks.reviews_due(ranks) * @tuning.review_cost <= turn.spent {
      turn.spent = 0
      return true
    }
  }

  turn.piles_hidden = 0
  false
}

fn ForkCache.is_quiet(self, first: Size, history_size: Size) -> Bool {
  turn = @turns[first]
  (@changes - turn.changes - turn.piles_hidden) * @tuning.change_cost <= history_size
}
