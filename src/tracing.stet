// Follows one lot through a history of movements. Nothing is assumed about how a bin mixes, or
// about what leaves it first.
//
// The two limits rest on different things. The upper one trusts no balance, so all of the lot that
// could have entered a bin could be there until its cleanout. The lower one goes by the books.
part amounts, limits, lower_limits, paths, reach
part lower_limits/cuts, lower_limits/dilution, lower_limits/parcels, lower_limits/search
part proofs/one_movement, proofs/tracing

import graph { UnionFind }
import json { Json }
import ./movement { Draw, Movement, Pour, Rework }
import ./terms { Code, Grams }

pub type Status = certainly_affected | possibly_affected | clear
pub Status is Json

// Some material, and the limits on how many of its grams are from the lot. For a bin, `grams` is
// its calculated balance, which `at_most` may exceed. Only a whole batch is given a lower limit,
// and if the search for that was cut short, the books may allow a higher one.
pub data Portion { grams: Int = 0, at_least: Int = 0, at_most: Int = 0, is_cut_short: Bool = false }

pub fn Portion.status(self) -> Status {
  if @at_most == 0 {
    :clear
  } else if @at_least > 0 {
    :certainly_affected
  } else {
    :possibly_affected
  }
}

// What's known of `grams` that are taken from this.
pub fn Portion.part(self, grams: Int) -> Portion {
  Portion { grams, at_most: min(@at_most, grams) }
}

// What's known of a bin once `grams` have left it. They may have been all of the lot, or none.
fn Portion.without(self, grams: Int) -> Portion {
  Portion { grams: max(@grams - grams, 0), at_most: @at_most }
}

// The same grams of the lot can be counted in both, as when they've come by two paths. So the upper
// limit stops at `poured`, which is all of the lot that there is to find.
pub fn Portion.plus(self, added: Portion, poured: Int) -> Portion {
  Portion { grams: @grams + added.grams, at_most: min(@at_most + added.at_most, poured) }
}

// Where a lot may be. Every bin starts clean and empty.
pub type Trace {
  lot: Code,
  pub readonly poured: Int = 0,
  bins: Map<Code, Portion> = Map(),
  batches: Map<Code, Portion> = Map(),
}
  claim @poured >= 0
  claim every _, bin in @bins { bin.grams >= 0 and 0 <= bin.at_most <= @poured }
  claim every _, batch in @batches { 0 <= batch.at_most <= min(batch.grams, @poured) }

// `history` is in time order.
pub fn follow(lot: Code, history: [Movement]) -> Trace {
  // A batch is clear just when no path in time order connects it to the lot.
  claim every batch: Code {
    (result.batch(batch).status() == :clear) == not reaches_batch(lot, history, history.size, batch)
  }

  // A bin is suspect from when the lot reaches it until its cleanout, whatever its balance.
  claim every bin: Code {
    (result.bin(bin).status() == :clear) == not reaches_bin(lot, history, history.size, bin)
  }

  // No upper limit exceeds the batch's weight, or what was poured of the lot.
  claim result.poured == history.sum(movement => grams_poured(lot, movement))
  claim every batch: Code {
    result.batch(batch).grams == history.sum(movement => grams_drawn(batch, movement))
      and result.batch(batch).at_most <= min(result.batch(batch).grams, result.poured)
  }

  claim every bin: Code { result.bin(bin).grams == balance(history, history.size, bin) }
  claim every batch: Code {
    result.batch(batch).at_most == batch_limit(lot, history, history.size, batch)
  }

  // However the bins mixed, no batch has more of the lot than its upper limit.
  claim every real: Reality {
    if real.explains(lot, history) {
      every batch: Code {
        real.in_batch(history.size, batch) <= result.batch(batch).at_most
      }
    }
  }

  // If the books are right, none has less than its lower limit, so a certain one has some.
  claim every real: Reality {
    if real.explains(lot, history) and real.fits_the_books() {
      every batch: Code {
        real.in_batch(history.size, batch) >= result.batch(batch).at_least
          and if result.batch(batch).status() == :certainly_affected {
            real.in_batch(history.size, batch) > 0
          }
      }
    }
  }

  var trace = follow_upper_limits(lot, history)
  for batch, least in lower_limits(trace, history, Effort {}) {
    trace.batches[batch] = Portion {
      ..trace.batch(batch),
      at_least: least.grams,
      is_cut_short: least.is_cut_short,
    }
  }

  trace
}

// All of a trace but its lower limits, which take longer.
pub fn follow_upper_limits(lot: Code, history: [Movement]) -> Trace {
  claim result.lot == lot and result.has_weights_of(history, history.size)
  claim result.has_paths_of(history, history.size)
  claim result.has_limits_for(history, history.size)
  claim result.has_exact_limits(history, history.size)
  claim every batch: Code { result.batch(batch).at_least == 0 }

  var trace = Trace { lot }
  for done, movement in history {
    invariant trace.lot == lot and trace.has_weights_of(history, done)
    invariant trace.has_paths_of(history, done)
    invariant trace.has_limits_for(history, done)
    invariant trace.has_exact_limits(history, done)

    proof paths_step(lot, history, done)
    proof none_is_multiplied(lot, history, done)
    trace.apply(movement)
  }

  trace
}

pub fn Trace.used_bins(self) -> List<Code> {
  claim every bin: Code { result.has(bin) or @bin(bin) == Portion {} }
  claim has_no_repeat(result)

  @bins.keys()
}

pub fn Trace.bin(self, code: Code) -> Portion { @bins.get(code) else Portion {} }

pub fn Trace.batch(self, code: Code) -> Portion { @batches.get(code) else Portion {} }

fn Trace.apply(edit self, movement: Movement) {
  match movement {
    :pour(pour) => {
      of_lot = if pour.lot == @lot { pour.grams } else { 0 }
      @poured += of_lot
      added = Portion { grams: pour.grams, at_most: of_lot }
      @bins[pour.bin] = @bin(pour.bin).plus(added, @poured)
    }
    :draw(draw) => {
      drawn = @remove(draw.bin, draw.grams)
      @batches[draw.batch] = @batch(draw.batch).plus(drawn, @poured)
    }
    :transfer(transfer) => {
      moved = @remove(transfer.from, transfer.grams)
      @bins[transfer.to] = @bin(transfer.to).plus(moved, @poured)
    }
    :cleanout(cleanout) => @bins[cleanout.bin] = Portion {}
    :rework(rework) => {
      tipped = @batch(rework.batch).part(rework.grams)
      @bins[rework.bin] = @bin(rework.bin).plus(tipped, @poured)
    }
  }
}

fn Trace.remove(edit self, bin: Code, grams: Grams) -> Portion {
  held = @bin(bin)
  @bins[bin] = held.without(grams)
  held.part(grams)
}
