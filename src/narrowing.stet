// Whether a recall could be narrower without one of its movements.
part of tracing

// Whether the movement at `position` could have carried any of the lots. What follows it isn't
// looked at.
pub fn could_carry(lots: Set<Code>, history: [Movement], position: Size) -> Bool {
  require position < history.size
  claim result == any lot in lots { is_on_path(lot, history, position) }

  // If it says no, the lots' recalls are as wide without the movement.
  claim if not result {
    every lot in lots { is_as_wide_without(lot, history, position) }
  }

  proof only_a_path_narrows(history, position)
  (bins, batches) = places_reached(lots, history, position)
  match history[position] {
    :pour(pour) => lots.has(pour.lot)
    :draw(draw) => bins.has(draw.bin)
    :transfer(transfer) => bins.has(transfer.from)
    :cleanout(_) => false
    :rework(rework) => batches.has(rework.batch)
  }
}

spec fn without(history: [Movement], position: Int) -> [Movement] {
  if 0 <= position < history.size { history[..position] + history[position + 1..] } else { history }
}

// No bin or batch has a lower upper limit, and each that the lot reached is still reached.
spec fn is_as_wide_without(lot: Code, history: [Movement], position: Int) -> Bool {
  (rest, count) = (without(history, position), history.size)
  every code: Code {
    bin_limit(lot, rest, count - 1, code) >= bin_limit(lot, history, count, code)
      and batch_limit(lot, rest, count - 1, code) >= batch_limit(lot, history, count, code)
      and (if reaches_bin(lot, history, count, code) { reaches_bin(lot, rest, count - 1, code) })
      and if reaches_batch(lot, history, count, code) { reaches_batch(lot, rest, count - 1, code) }
  }
}
