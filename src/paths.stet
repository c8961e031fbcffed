// What SPEC.md means by a path in time order. It's for claims alone, and looks at no weight.
part of tracing

spec fn fills(movement: Movement, bin: Code) -> Bool {
  (movement is :pour(pour) and pour.bin == bin)
    or (movement is :transfer(transfer) and transfer.to == bin)
    or (movement is :rework(rework) and rework.bin == bin)
}

spec fn cleans(movement: Movement, bin: Code) -> Bool {
  movement is :cleanout(cleanout) and cleanout.bin == bin
}

// Whether a path from the lot ends with the movement at `index`.
spec fn is_on_path(lot: Code, history: [Movement], index: Int) -> Bool {
  decreases (index, 1)

  0 <= index < history.size and match history[index] {
    :pour(pour) => pour.lot == lot
    :draw(draw) => reaches_bin(lot, history, index, draw.bin)
    :transfer(transfer) => reaches_bin(lot, history, index, transfer.from)
    :cleanout(_) => false
    :rework(rework) => reaches_batch(lot, history, index, rework.batch)
  }
}

// Whether a path led into the bin in the first `count` movements, with no cleanout since.
pub spec fn reaches_bin(lot: Code, history: [Movement], count: Int, bin: Code) -> Bool {
  decreases (count, 0)

  0 <= count <= history.size and any index in 0..count {
    fills(history[index], bin)
      and is_on_path(lot, history, index)
      and every later in index + 1..count { not cleans(history[later], bin) }
  }
}

pub spec fn reaches_batch(lot: Code, history: [Movement], count: Int, batch: Code) -> Bool {
  decreases (count, 0)

  0 <= count <= history.size and any index in 0..count {
    history[index] is :draw(draw) and draw.batch == batch and is_on_path(lot, history, index)
  }
}

pub spec fn grams_poured(lot: Code, movement: Movement) -> Int {
  if movement is :pour(pour) and pour.lot == lot { pour.grams } else { 0 }
}

pub spec fn grams_drawn(batch: Code, movement: Movement) -> Int {
  if movement is :draw(draw) and draw.batch == batch { draw.grams } else { 0 }
}

pub spec fn grams_reworked(batch: Code, movement: Movement) -> Int {
  if movement is :rework(rework) and rework.batch == batch { rework.grams } else { 0 }
}
