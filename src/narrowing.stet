// Whether a recall would be narrower without one of its movements.
part of tracing

// Whether some batch would have a lower upper limit for one of the lots, if the movement at
// `position` didn't count. A batch that leaves a recall is one whose limit falls to zero.
pub fn is_narrower_without(lots: Set<Code>, history: [Movement], position: Size) -> Bool {
  require position < history.size

  var rest = copy history
  _ = rest.remove(position)

  // Any number of lots may be withdrawn, but few of them reach one movement.
  for lot in lots_reaching(history, position) {
    if lots.has(lot)
        and follow_upper_limits(lot, rest).has_limit_under(follow_upper_limits(lot, history)) {
      return true
    }
  }

  false
}

fn Trace.has_limit_under(self, other: Trace) -> Bool {
  other.batches.any((code, batch) => @batch(code).at_most < batch.at_most)
}

// The lots that have a path to the movement at `position`, found by going back from it.
fn lots_reaching(history: [Movement], position: Size) -> Set<Code> {
  require position < history.size

  var lots = Set<Code>(), bins = Set<Code>(), batches = Set<Code>()
  for index in reverse 0..position + 1 {
    is_start = index == position
    match history[index] {
      :pour(pour) => if is_start or bins.has(pour.bin) { lots.add(pour.lot) }
      :transfer(transfer) => if is_start or bins.has(transfer.to) { bins.add(transfer.from) }
      :cleanout(cleanout) => _ = bins.swap_remove(cleanout.bin)
      :draw(draw) => if is_start or batches.has(draw.batch) { bins.add(draw.bin) }
      :rework(rework) => if is_start or bins.has(rework.bin) { batches.add(rework.batch) }
    }
  }

  lots
}
