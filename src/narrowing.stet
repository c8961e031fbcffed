// Whether a recall would be narrower without one of its movements.
part of tracing

// Whether some batch would have a lower upper limit for one of the lots, if the movement at
// `position` didn't count.
pub fn is_narrower_without(lots: Set<Code>, history: [Movement], position: Size) -> Bool {
  require position < history.size
  claim result == any lot in lots { lowers_a_limit(lot, history, position) }

  // If it says no, the lots' recalls are as wide without the movement.
  claim if not result {
    every lot in lots { is_as_wide_without(lot, history, position) }
  }

  var rest = copy history
  _ = rest.remove(position)
  proof only_a_path_narrows(history, rest, position)
  proof a_limit_means_a_path(history)
  proof a_limit_means_a_path(rest)

  // Any number of lots may be withdrawn, but few of them reach one movement, and those few leave
  // most of the history untouched.
  reaching = lots_reaching(history, position).intersection(lots)
  (with_it, without_it) = (touched_by(reaching, history), touched_by(reaching, rest))
  prove every lot in lots {
    if lowers_a_limit(lot, history, position) { reaching.has(lot) }
  }

  prove every lot in reaching {
    lowers_a_limit(lot, history, position) == any batch: Code {
      batch_limit(lot, without_it, without_it.size, batch)
        < batch_limit(lot, with_it, with_it.size, batch)
    }
  }

  reaching.any(lot => has_lower_limit(lot, without_it, with_it))
}

spec fn without(history: [Movement], position: Int) -> [Movement] {
  if 0 <= position < history.size { history[..position] + history[position + 1..] } else { history }
}

// No bin or batch has a lower upper limit, and each that the lot reached is still reached.
spec fn is_as_wide_without(lot: Code, history: [Movement], position: Int) -> Bool {
  (rest, count) = (without(history, position), history.size)
  every code: Code {
    bin_limit(lot, rest, count - 1, code) >= bin_limit(lot, history, count, code)
      and batch_limit(lot, rest, count - 1, code) >= batch_limit(lot, history, count, code)
      and (if reaches_bin(lot, history, count, code) { reaches_bin(lot, rest, count - 1, code) })
      and if reaches_batch(lot, history, count, code) { reaches_batch(lot, rest, count - 1, code) }
  }
}

spec fn lowers_a_limit(lot: Code, history: [Movement], position: Int) -> Bool {
  any batch: Code {
    batch_limit(lot, without(history, position), history.size - 1, batch)
      < batch_limit(lot, history, history.size, batch)
  }
}

fn has_lower_limit(lot: Code, changed: [Movement], history: [Movement]) -> Bool {
  claim result == any batch: Code {
    batch_limit(lot, changed, changed.size, batch) < batch_limit(lot, history, history.size, batch)
  }

  (before, after) = (follow_upper_limits(lot, history), follow_upper_limits(lot, changed))
  before.batches.any((code, batch) => after.batch(code).at_most < batch.at_most)
}

// The lots that have a path to the movement at `position`, found by going back from it.
fn lots_reaching(history: [Movement], position: Size) -> Set<Code> {
  require position < history.size
  claim every lot: Code {
    if is_on_path(lot, history, position) { result.has(lot) }
  }

  var lots = Set<Code>(), bins = Set<Code>(), batches = Set<Code>()
  for index in reverse 0..position + 1 {
    invariant every lot: Code {
      if index <= position and is_on_path(lot, history, position) {
        lots.has(lot)
          or (any bin in bins { reaches_bin(lot, history, index, bin) })
          or any batch in batches { reaches_batch(lot, history, index, batch) }
      }
    }

    is_start = index == position
    match history[index] {
      :pour(pour) => if is_start or bins.has(pour.bin) { lots.add(pour.lot) }
      :transfer(transfer) => if is_start or bins.has(transfer.to) { bins.add(transfer.from) }
      :cleanout(cleanout) => _ = bins.swap_remove(cleanout.bin)
      :draw(draw) => if is_start or batches.has(draw.batch) { bins.add(draw.bin) }
      :rework(rework) => if is_start or bins.has(rework.bin) { batches.add(rework.batch) }
    }
  }

  lots
}

// Just the movements that could carry one of the lots, or clean it out.
fn touched_by(lots: Set<Code>, history: [Movement]) -> List<Movement> {
  claim every lot in lots { has_same_limits(lot, result, history, history.size) }

  var kept = List<Movement>(), bins = Set<Code>(), batches = Set<Code>()
  for done, movement in history {
    invariant every lot in lots { has_same_limits(lot, kept, history, done) }
    invariant every lot in lots {
      (every bin: Code { bins.has(bin) or bin_limit(lot, history, done, bin) == 0 })
        and every batch: Code {
          batches.has(batch) or batch_limit(lot, history, done, batch) == 0
        }
    }

    proof limits_step(kept, history, done)
    match movement {
      :pour(pour) if lots.has(pour.lot) => bins.add(pour.bin)
      :transfer(transfer) if bins.has(transfer.from) => bins.add(transfer.to)
      :cleanout(cleanout) if bins.has(cleanout.bin) => _ = bins.swap_remove(cleanout.bin)
      :draw(draw) if bins.has(draw.bin) => batches.add(draw.batch)
      :rework(rework) if batches.has(rework.batch) => bins.add(rework.bin)
      else => continue
    }

    kept.push(movement)
  }

  kept
}
