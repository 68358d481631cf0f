// What ties each running total to the rows that it adds up. It's part of `valid.is_valid`.
import ../sheet { Sheet, Slot }
import ../state { State }
import ../tally { Column }

// Each number in a tile's totals is the sum of that number in the workers' shares of the tile.
pub spec fn totals_add_up(state: State) -> Bool {
  opaque
  every id: Text, tile: Int, slot: Slot, column: Column {
    number_in(state.totals.row((id, tile)), slot, column)
      == sum_of_shares(state, id, tile, slot, column)
  }
}

pub spec fn sum_of_shares(state: State, id: Str, tile: Int, slot: Slot, column: Column) -> Int {
  state.shares.entries().sum(((key, sheet)) => {
    if key.0 == id and key.2 == tile { sheet.number(slot, column) } else { 0 }
  })
}

pub spec fn number_in(row: Sheet?, slot: Slot, column: Column) -> Int {
  if row is some(sheet) { sheet.number(slot, column) } else { 0 }
}

pub proof fn share_change_keeps_totals(
  before: State,
  after: State,
  id: Str,
  worker: Str,
  tile: Int,
) {
  require after.totals.differs_only_at(before.totals, (id, tile))
  require after.shares.differs_only_at(before.shares, (id, worker, tile))
  require every slot: Slot, column: Column {
    number_in(after.totals.row((id, tile)), slot, column)
        - number_in(before.totals.row((id, tile)), slot, column)
      == number_in(after.shares.row((id, worker, tile)), slot, column)
        - number_in(before.shares.row((id, worker, tile)), slot, column)
  }

  claim if totals_add_up(before) { totals_add_up(after) }
}

// A render's `counted` is the samples in its totals, and a worker's `samples` those in its shares.
pub spec fn counts_add_up(state: State) -> Bool {
  opaque
  renders_add_up = every id: Text { counted_for(state, id) == samples_in_totals(state, id) }
  renders_add_up and every id: Text, worker: Text {
    credited_to(state, id, worker) == samples_in_shares(state, id, worker)
  }
}

pub spec fn counted_for(state: State, id: Str) -> Int { state.renders.row(id)?.counted else 0 }

pub spec fn credited_to(state: State, id: Str, worker: Str) -> Int {
  state.contributors.row((id, worker))?.samples else 0
}

pub spec fn samples_in_totals(state: State, id: Str) -> Int {
  state.totals.entries().sum(((key, sheet)) => if key.0 == id { sheet.samples() } else { 0 })
}

pub spec fn samples_in_shares(state: State, id: Str, worker: Str) -> Int {
  state.shares.entries().sum(((key, sheet)) => {
    if key.0 == id and key.1 == worker { sheet.samples() } else { 0 }
  })
}

pub spec fn samples_in(row: Sheet?) -> Int {
  if row is some(sheet) { sheet.samples() } else { 0 }
}

// The render's count and the worker's both go up by this many samples, and no others change.
pub spec fn counts_move(before: State, after: State, id: Str, worker: Str, samples: Int) -> Bool {
  every render: Text, name: Text {
    counted_for(after, render) - counted_for(before, render)
        == (if render == id { samples } else { 0 })
      and credited_to(after, render, name) - credited_to(before, render, name)
        == (if render == id and name == worker { samples } else { 0 })
  }
}

pub proof fn share_change_keeps_counts(
  before: State,
  after: State,
  id: Str,
  worker: Str,
  tile: Int,
  samples: Int,
) {
  require after.totals.differs_only_at(before.totals, (id, tile))
  require after.shares.differs_only_at(before.shares, (id, worker, tile))
  require samples_in(after.totals.row((id, tile)))
    == samples_in(before.totals.row((id, tile))) + samples
  require samples_in(after.shares.row((id, worker, tile)))
    == samples_in(before.shares.row((id, worker, tile))) + samples
  require counts_move(before, after, id, worker, samples)
  claim if counts_add_up(before) { counts_add_up(after) }
}
