// What may really have happened to a lot. It's for claims alone.
part of tracing

// `carried` has the grams of the lot that each movement really took, which nobody knows.
pub spec data Reality { lot: Code, history: List<Movement>, carried: List<Int> }

// No movement carried more of the lot than it weighed, or than its bin or batch had. It may have
// carried less, as when a draw was weighed too high and some stayed behind. No batch was drawn for
// once some of the lot had been reworked from it.
spec fn Reality.is_possible(self) -> Bool {
  @carried.size == @history.size and every index in 0..@history.size { @is_possible_at(index) }
}

spec fn Reality.is_possible_at(self, index: Int) -> Bool {
  grams = @carried_by(index)
  0 <= index < @history.size and grams >= 0 and match @history[index] {
    :pour(pour) => grams <= if pour.lot == @lot { pour.grams } else { 0 }
    :draw(draw) => grams <= draw.grams
      and grams <= @in_bin(index, draw.bin)
      and @reworked_from(index, draw.batch) == 0
    :transfer(transfer) => grams <= transfer.grams and grams <= @in_bin(index, transfer.from)
    :cleanout(_) => true
    :rework(rework) => grams <= rework.grams and grams <= @left_in_batch(index, rework.batch)
  }
}

pub spec fn Reality.explains(self, lot: Code, history: [Movement]) -> Bool {
  @lot == lot and @history == history and @is_possible()
}

// The lot's pours were as heavy as recorded, and no bin or batch had more of it than its balance.
spec fn Reality.fits_the_books(self) -> Bool {
  every index in 0..@history.size {
    @carried_by(index) >= grams_poured(@lot, @history[index])
      and (every bin: Code { @in_bin(index + 1, bin) <= balance(@history, index + 1, bin) })
      and every batch: Code {
        @left_in_batch(index + 1, batch) <= batch_balance(@history, index + 1, batch)
      }
  }
}

spec fn Reality.carried_by(self, index: Int) -> Int { @carried.get(index) else 0 }

// The grams of the lot in a bin after the first `count` movements.
spec fn Reality.in_bin(self, count: Int, bin: Code) -> Int {
  if count <= 0 or count > @history.size or cleans(@history[count - 1], bin) { return 0 }
  (movement, grams) = (@history[count - 1], @carried_by(count - 1))
  @in_bin(count - 1, bin)
    + if fills(movement, bin) { grams } else if takes_from(movement, bin) { -grams } else { 0 }
}

// The grams of the lot that were drawn for a batch, including any that have been reworked since.
pub spec fn Reality.in_batch(self, count: Int, batch: Code) -> Int {
  if count <= 0 or count > @history.size { return 0 }
  is_for_batch = @history[count - 1] is :draw(draw) and draw.batch == batch
  @in_batch(count - 1, batch) + if is_for_batch { @carried_by(count - 1) } else { 0 }
}

spec fn Reality.reworked_from(self, count: Int, batch: Code) -> Int {
  if count <= 0 or count > @history.size { return 0 }
  is_from_batch = @history[count - 1] is :rework(rework) and rework.batch == batch
  @reworked_from(count - 1, batch) + if is_from_batch { @carried_by(count - 1) } else { 0 }
}

pub spec fn Reality.left_in_batch(self, count: Int, batch: Code) -> Int {
  @in_batch(count, batch) - @reworked_from(count, batch)
}

pub spec fn Reality.left_in_batches(self, count: Int, batches: [Code]) -> Int {
  batches.sum(batch => @left_in_batch(count, batch))
}

pub spec fn has_no_repeat(codes: [Code]) -> Bool {
  every i in 0..codes.size {
    every j in 0..i { codes[i] != codes[j] }
  }
}

spec fn takes_from(movement: Movement, bin: Code) -> Bool {
  (movement is :draw(draw) and draw.bin == bin)
    or (movement is :transfer(transfer) and transfer.from == bin)
}

pub spec fn balance(history: [Movement], count: Int, bin: Code) -> Int {
  claim result >= 0

  if count <= 0 or count > history.size { return 0 }
  before = balance(history, count - 1, bin)
  match history[count - 1] {
    :pour(pour) if pour.bin == bin => before + pour.grams
    :transfer(transfer) if transfer.to == bin => before + transfer.grams
    :transfer(transfer) if transfer.from == bin => max(before - transfer.grams, 0)
    :draw(draw) if draw.bin == bin => max(before - draw.grams, 0)
    :cleanout(cleanout) if cleanout.bin == bin => 0
    :rework(rework) if rework.bin == bin => before + rework.grams
    else => before
  }
}

// What was drawn for a batch, less what was reworked.
spec fn batch_balance(history: [Movement], count: Int, batch: Code) -> Int {
  claim result >= 0

  if count <= 0 or count > history.size { return 0 }
  (before, movement) = (batch_balance(history, count - 1, batch), history[count - 1])
  max(before + grams_drawn(batch, movement) - grams_reworked(batch, movement), 0)
}
