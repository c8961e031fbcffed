// Where any of several lots could have reached, whatever the weights. The checks on an operator's
// late cleanout and void ask this of all the withdrawn lots at once.
part of tracing

// The bins that are suspect for any of the lots.
pub fn bins_reached(lots: Set<Code>, history: [Movement]) -> Set<Code> {
  claim every bin: Code {
    result.has(bin) == any lot in lots { reaches_bin(lot, history, history.size, bin) }
  }

  places_reached(lots, history, history.size).bins
}

// Whether the movement at `position` could have carried any of the lots. What follows it isn't
// looked at.
pub fn could_carry(lots: Set<Code>, history: [Movement], position: Size) -> Bool {
  require position < history.size
  claim result == any lot in lots { is_on_path(lot, history, position) }

  // If it says no, the lots' recalls are as wide without the movement.
  claim if not result {
    every lot in lots { void_lowers_no_limit(lot, history, position) }
  }

  proof only_a_path_narrows(history, position)
  Reached { bins, batches } = places_reached(lots, history, position)
  match history[position] {
    :pour(pour) => lots.has(pour.lot)
    :draw(draw) => bins.has(draw.bin)
    :transfer(transfer) => bins.has(transfer.from)
    :cleanout(_) => false
    :rework(rework) => batches.has(rework.batch)
  }
}

data Reached { bins: Set<Code>, batches: Set<Code> }

// The bins and the batches that any of the lots may be in after `count` movements. It takes one
// pass, however many lots there are.
fn places_reached(lots: Set<Code>, history: [Movement], count: Size) -> Reached {
  require count <= history.size
  claim every code: Code {
    result.bins.has(code) == (any lot in lots { reaches_bin(lot, history, count, code) })
      and result.batches.has(code) == any lot in lots { reaches_batch(lot, history, count, code) }
  }

  var bins = Set<Code>(), batches = Set<Code>()
  for done in 0..count {
    invariant every bin: Code {
      bins.has(bin) == any lot in lots { reaches_bin(lot, history, done, bin) }
    }

    invariant every batch: Code {
      batches.has(batch) == any lot in lots { reaches_batch(lot, history, done, batch) }
    }

    match history[done] {
      :pour(pour) => if lots.has(pour.lot) { bins.add(pour.bin) }
      :transfer(transfer) => if bins.has(transfer.from) { bins.add(transfer.to) }
      :cleanout(cleanout) => _ = bins.swap_remove(cleanout.bin)
      :draw(draw) => if bins.has(draw.bin) { batches.add(draw.batch) }
      :rework(rework) => if batches.has(rework.batch) { bins.add(rework.bin) }
    }
  }

  Reached { bins, batches }
}

// ## For claims

spec fn without(history: [Movement], position: Int) -> [Movement] {
  if 0 <= position < history.size { history[..position] + history[position + 1..] } else { history }
}

// No bin or batch has a lower upper limit, and each that the lot reached is still reached.
spec fn void_lowers_no_limit(lot: Code, history: [Movement], position: Int) -> Bool {
  (rest, count) = (without(history, position), history.size)
  every code: Code {
    bin_limit(lot, rest, count - 1, code) >= bin_limit(lot, history, count, code)
      and batch_limit(lot, rest, count - 1, code) >= batch_limit(lot, history, count, code)
      and (if reaches_bin(lot, history, count, code) { reaches_bin(lot, rest, count - 1, code) })
      and if reaches_batch(lot, history, count, code) { reaches_batch(lot, rest, count - 1, code) }
  }
}
