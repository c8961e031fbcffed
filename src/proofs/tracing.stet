// The lemmas behind the claims on `follow`.
part of tracing

// ## What a trace knows after the first `count` movements

spec fn Trace.has_weights_of(self, history: [Movement], count: Int) -> Bool {
  0 <= count <= history.size
    and @poured == history[..count].sum(movement => grams_poured(@lot, movement))
    and (every bin: Code { @bin(bin).grams == balance(history, count, bin) })
    and every batch: Code {
      @batch(batch).grams == history[..count].sum(movement => grams_drawn(batch, movement))
    }
}

spec fn Trace.has_paths_of(self, history: [Movement], count: Int) -> Bool {
  (every bin: Code {
    (@bin(bin).at_most > 0) == reaches_bin(@lot, history, count, bin)
  })
    and every batch: Code {
      (@batch(batch).at_most > 0) == reaches_batch(@lot, history, count, batch)
    }
}

spec fn Trace.has_limits_for(self, history: [Movement], count: Int) -> Bool {
  every real: Reality {
    if real.explains(@lot, history) { real.is_under(count, self) }
  }
}

spec fn Trace.has_exact_limits(self, history: [Movement], count: Int) -> Bool {
  (every bin: Code { @bin(bin).at_most == bin_limit(@lot, history, count, bin) })
    and every batch: Code {
      @batch(batch).at_most == batch_limit(@lot, history, count, batch)
    }
}

spec fn Reality.is_under(self, count: Int, trace: Trace) -> Bool {
  (every bin: Code { @in_bin(count, bin) <= trace.bin(bin).at_most })
    and every batch: Code { @in_batch(count, batch) <= trace.batch(batch).at_most }
}

// ## Paths

proof fn paths_step(lot: Code, history: [Movement], done: Int) {
  require 0 <= done < history.size

  claim every bin: Code {
    reaches_bin(lot, history, done + 1, bin)
      == ((reaches_bin(lot, history, done, bin) and not cleans(history[done], bin))
        or (fills(history[done], bin) and is_on_path(lot, history, done)))
  }

  claim every batch: Code {
    reaches_batch(lot, history, done + 1, batch)
      == (reaches_batch(lot, history, done, batch)
        or (history[done] is :draw(draw)
          and draw.batch == batch
          and is_on_path(lot, history, done)))
  }
}

// ## A limit is above zero just where a path leads

proof fn limits_follow_paths(lot: Code, history: [Movement], count: Int) {
  require 0 <= count <= history.size
  claim poured_by(lot, history, count) >= 0
  claim every bin: Code {
    0 <= bin_limit(lot, history, count, bin) <= poured_by(lot, history, count)
      and if bin_limit(lot, history, count, bin) > 0 { reaches_bin(lot, history, count, bin) }
  }

  claim every batch: Code {
    0 <= batch_limit(lot, history, count, batch) <= poured_by(lot, history, count)
      and if batch_limit(lot, history, count, batch) > 0 {
        reaches_batch(lot, history, count, batch)
      }
  }

  if count > 0 { limits_follow_paths(lot, history, count - 1) }
}

proof fn paths_have_limits(lot: Code, history: [Movement], count: Int) {
  require 0 <= count <= history.size
  claim every bin: Code {
    if reaches_bin(lot, history, count, bin) { bin_limit(lot, history, count, bin) > 0 }
  }

  claim every batch: Code {
    if reaches_batch(lot, history, count, batch) { batch_limit(lot, history, count, batch) > 0 }
  }

  if count > 0 {
    paths_have_limits(lot, history, count - 1)
    limits_follow_paths(lot, history, count - 1)
  }
}

// ## The lot isn't multiplied

spec fn Reality.in_bins(self, count: Int, bins: [Code]) -> Int {
  bins.sum(bin => @in_bin(count, bin))
}

spec fn Reality.poured(self, count: Int) -> Int {
  if count <= 0 or count > @history.size { return 0 }
  @history[..count].sum(movement => grams_poured(@lot, movement))
}

proof fn never_negative(real: Reality, count: Int, bin: Code) {
  require real.is_possible()
  claim real.in_bin(count, bin) >= 0

  if count > 0 { never_negative(real, count - 1, bin) }
}

proof fn rework_only_takes(real: Reality, count: Int, batch: Code) {
  require real.is_possible()
  claim 0 <= real.left_in_batch(count, batch) <= real.in_batch(count, batch)

  if count > 0 { rework_only_takes(real, count - 1, batch) }
}

// One movement adds to one bin at most, and takes as much from its source.
proof fn one_movement(real: Reality, index: Int, bins: [Code]) {
  require real.is_possible(), 0 <= index < real.history.size, has_no_repeat(bins)

  claim real.in_bins(index + 1, bins)
    <= real.in_bins(index, bins)
      + (if any bin in bins { fills(real.history[index], bin) } {
        real.carried_by(index)
      } else {
        0
      })
      - (if any bin in bins { takes_from(real.history[index], bin) } {
        real.carried_by(index)
      } else {
        0
      })

  if bins.last() is some(last) {
    never_negative(real, index, last)
    one_movement(real, index, bins[..bins.size - 1])
  }
}

// One draw adds to one batch, and one rework takes from one.
proof fn one_batch(real: Reality, index: Int, batches: [Code]) {
  require 0 <= index < real.history.size, has_no_repeat(batches)

  spec is_for_them = real.history[index] is :draw(draw) and batches.has(draw.batch)
  spec is_from_them = real.history[index] is :rework(rework) and batches.has(rework.batch)
  claim real.left_in_batches(index + 1, batches)
    == real.left_in_batches(index, batches)
      + (if is_for_them { real.carried_by(index) } else { 0 })
      - (if is_from_them { real.carried_by(index) } else { 0 })

  if batches.size > 0 { one_batch(real, index, batches[..batches.size - 1]) }
}

// Any bins and batches together have no more of the lot than has been poured.
proof fn conserved(real: Reality, count: Int, bins: [Code], batches: [Code]) {
  require real.is_possible(), 0 <= count <= real.history.size
  require has_no_repeat(bins), has_no_repeat(batches)
  claim real.in_bins(count, bins) + real.left_in_batches(count, batches) <= real.poured(count)

  if count > 0 {
    one_movement(real, count - 1, bins)
    one_batch(real, count - 1, batches)
    conserved(real, count - 1, bins, batches)
    match real.history[count - 1] {
      :draw(draw) => if not bins.has(draw.bin) {
        conserved(real, count - 1, bins + [draw.bin], batches)
      }
      :transfer(transfer) => if not bins.has(transfer.from) {
        conserved(real, count - 1, bins + [transfer.from], batches)
      }
      :rework(rework) => if not batches.has(rework.batch) {
        conserved(real, count - 1, bins, batches + [rework.batch])
      }
      else => {}
    }
  }
}

proof fn no_more_than_poured(real: Reality, count: Int) {
  require real.is_possible(), 0 <= count <= real.history.size
  claim every bin: Code { 0 <= real.in_bin(count, bin) <= real.poured(count) } by {
    conserved(real, count, [bin], [])
  }

  claim every batch: Code {
    0 <= real.left_in_batch(count, batch) <= real.in_batch(count, batch) <= real.poured(count)
  } by {
    drawn_once(real, count, batch)
  }
}

// At its last draw, a batch still had all of the lot that it was ever given.
proof fn drawn_once(real: Reality, count: Int, batch: Code) {
  require real.is_possible(), 0 <= count <= real.history.size
  claim real.in_batch(count, batch) <= real.poured(count)

  conserved(real, count, [], [batch])
  if count > 0 { drawn_once(real, count - 1, batch) }
}

proof fn none_is_multiplied(lot: Code, history: [Movement], done: Int) {
  require 0 <= done < history.size

  claim every real: Reality {
    if real.explains(lot, history) {
      every code: Code {
        real.in_bin(done, code) >= 0
          and real.left_in_batch(done, code) <= real.in_batch(done, code)
          and 0 <= real.in_bin(done + 1, code) <= real.poured(done + 1)
          and real.in_batch(done + 1, code) <= real.poured(done + 1)
      }
    }
  } by {
    no_more_than_poured(real, done + 1)
  }
}

// For the proof of a customer's limit, which may span several batches.
pub proof fn batches_share_the_lot(lot: Code, history: [Movement], real: Reality, batches: [Code]) {
  require real.explains(lot, history), has_no_repeat(batches)
  claim real.left_in_batches(history.size, batches)
    <= history.sum(movement => grams_poured(lot, movement))

  conserved(real, history.size, [], batches)
}

// ## A rework's limit

// However the bins mixed, and whichever part of its batch it was, a rework had no more of the lot
// than the summary says. So one of a clear batch had none.
pub proof fn no_rework_has_more_than_its_limit(
  lot: Code,
  history: [Movement],
  real: Reality,
  index: Int,
  rework: Rework,
) {
  require real.explains(lot, history), 0 <= index < history.size, history[index] == :rework(rework)

  claim if follow(lot, history) returns trace {
    real.carried_by(index) <= min(rework.grams, trace.batch(rework.batch).at_most)
  }

  reworks_add_up(real, index, history.size, rework.batch)
  rework_only_takes(real, history.size, rework.batch)
}

proof fn reworks_add_up(real: Reality, index: Int, count: Int, batch: Code) {
  require real.is_possible(), 0 <= index < count <= real.history.size
  require real.history[index] is :rework(rework) and rework.batch == batch
  claim real.carried_by(index) <= real.reworked_from(count, batch)

  if count > index + 1 { reworks_add_up(real, index, count - 1, batch) }
}

// ## The claims aren't empty

// A bin's books may say that all of the lot has gone, while some stays for the next draw.
pub proof fn some_can_stay_behind(real: Reality) {
  require real.history == [
    :pour(Pour { lot: real.lot, bin: "A", grams: 100 }),
    :draw(Draw { bin: "A", batch: "X", grams: 100 }),
    :draw(Draw { bin: "A", batch: "Y", grams: 50 }),
  ]
  require real.carried == [100, 90, 10] or real.carried == [100, 100, 0]

  claim real.is_possible() and real.in_batch(3, "Y") == real.carried[2]
  claim if real.carried[2] == 0 { real.fits_the_books() }
}

// The part of a batch that's reworked may have all of the batch's share of the lot, or none.
pub proof fn any_part_can_be_reworked(real: Reality) {
  require real.history == [
    :pour(Pour { lot: real.lot, bin: "A", grams: 10 }),
    :draw(Draw { bin: "A", batch: "X", grams: 100 }),
    :rework(Rework { batch: "X", bin: "B", grams: 50 }),
    :draw(Draw { bin: "B", batch: "Y", grams: 50 }),
  ]
  require real.carried == [10, 10, 10, 10] or real.carried == [10, 10, 0, 0]

  claim real.is_possible() and real.fits_the_books()
  claim real.in_batch(4, "X") == 10 and real.in_batch(4, "Y") == real.carried[2]
}
