// Whether a recall would be narrower without one of its movements.
part of tracing

// Whether some batch would have a lower upper limit for one of the lots, if the movement at
// `position` didn't count.
pub fn is_narrower_without(lots: Set<Code>, history: [Movement], position: Size) -> Bool {
  require position < history.size
  claim result == any lot in lots { lowers_a_limit(lot, history, position) }

  // If it says no, a batch that the lot reached is still reached.
  claim if not result {
    every lot in lots {
      every batch: Code {
        if reaches_batch(lot, history, history.size, batch) {
          reaches_batch(lot, without(history, position), history.size - 1, batch)
        }
      }
    }
  }

  var rest = copy history
  _ = rest.remove(position)
  prove rest == without(history, position)
  proof only_a_path_narrows(history, rest, position)
  proof a_limit_means_a_path(history)
  proof a_limit_means_a_path(rest)

  // Any number of lots may be withdrawn, but few of them reach one movement.
  lots_reaching(history, position).any(lot => lots.has(lot) and has_lower_limit(lot, rest, history))
}

spec fn without(history: [Movement], position: Int) -> [Movement] {
  if 0 <= position < history.size { history[..position] + history[position + 1..] } else { history }
}

spec fn lowers_a_limit(lot: Code, history: [Movement], position: Int) -> Bool {
  any batch: Code {
    batch_limit(lot, without(history, position), history.size - 1, batch)
      < batch_limit(lot, history, history.size, batch)
  }
}

fn has_lower_limit(lot: Code, changed: [Movement], history: [Movement]) -> Bool {
  claim result == any batch: Code {
    batch_limit(lot, changed, changed.size, batch) < batch_limit(lot, history, history.size, batch)
  }

  (before, after) = (follow_upper_limits(lot, history), follow_upper_limits(lot, changed))
  before.batches.any((code, batch) => after.batch(code).at_most < batch.at_most)
}

// The lots that have a path to the movement at `position`, found by going back from it.
fn lots_reaching(history: [Movement], position: Size) -> Set<Code> {
  require position < history.size
  claim every lot: Code {
    if is_on_path(lot, history, position) { result.has(lot) }
  }

  var lots = Set<Code>(), bins = Set<Code>(), batches = Set<Code>()
  for index in reverse 0..position + 1 {
    invariant every lot: Code {
      if index <= position and is_on_path(lot, history, position) {
        lots.has(lot)
          or (any bin in bins { reaches_bin(lot, history, index, bin) })
          or any batch in batches { reaches_batch(lot, history, index, batch) }
      }
    }

    is_start = index == position
    match history[index] {
      :pour(pour) => if is_start or bins.has(pour.bin) { lots.add(pour.lot) }
      :transfer(transfer) => if is_start or bins.has(transfer.to) { bins.add(transfer.from) }
      :cleanout(cleanout) => _ = bins.swap_remove(cleanout.bin)
      :draw(draw) => if is_start or batches.has(draw.batch) { bins.add(draw.bin) }
      :rework(rework) => if is_start or bins.has(rework.bin) { batches.add(rework.batch) }
    }
  }

  lots
}
