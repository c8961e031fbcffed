// What the upper limits come to, so that a proof can compare two histories. It's for claims alone.
part of tracing

spec fn poured_by(lot: Code, history: [Movement], count: Int) -> Int {
  if count <= 0 or count > history.size { return 0 }
  history[..count].sum(movement => grams_poured(lot, movement))
}

// The most of the lot that the movement at `index` could carry.
spec fn movement_limit(lot: Code, history: [Movement], index: Int) -> Int {
  decreases (index, 1)

  if index < 0 or index >= history.size { return 0 }
  match history[index] {
    :pour(_) => grams_poured(lot, history[index])
    :draw(draw) => min(bin_limit(lot, history, index, draw.bin), draw.grams)
    :transfer(transfer) => min(bin_limit(lot, history, index, transfer.from), transfer.grams)
    :cleanout(_) => 0
    :rework(rework) => min(batch_limit(lot, history, index, rework.batch), rework.grams)
  }
}

spec fn bin_limit(lot: Code, history: [Movement], count: Int, bin: Code) -> Int {
  decreases (count, 0)

  if count <= 0 or count > history.size or cleans(history[count - 1], bin) { return 0 }
  before = bin_limit(lot, history, count - 1, bin)
  if not fills(history[count - 1], bin) { return before }
  min(before + movement_limit(lot, history, count - 1), poured_by(lot, history, count))
}

pub spec fn batch_limit(lot: Code, history: [Movement], count: Int, batch: Code) -> Int {
  decreases (count, 0)

  if count <= 0 or count > history.size { return 0 }
  before = batch_limit(lot, history, count - 1, batch)
  if grams_drawn(batch, history[count - 1]) == 0 { return before }
  min(before + movement_limit(lot, history, count - 1), poured_by(lot, history, count))
}

// The same batches and the same pours of the lot, and no higher limit on any batch.
pub spec fn Trace.is_within(self, other: Trace) -> Bool {
  @poured == other.poured and every batch: Code {
    @batch(batch).grams == other.batch(batch).grams
      and @batch(batch).at_most <= other.batch(batch).at_most
  }
}
