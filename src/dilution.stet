// The lower limits. By the books, a batch has at least as much of the lot as other material
// couldn't have made up, across all of its draws.
part of tracing

data Stock { grams: Int = 0, parcel: Size = nothing }

data Drawn { grams: Int = 0, parcels: List<Size> = [], bins: List<Code> = [] }

type Dilution {
  network: Network = Network(),
  bins: Map<Code, Stock> = Map(),
  batches: Map<Code, Drawn> = Map(),

  // A batch that's ever reworked is also like a bin, which its draws fill and its reworks empty.
  reworkable: Map<Code, Stock>,
}

// If `is_cut_short`, the books may allow a higher limit.
data LowerLimit { grams: Int, is_cut_short: Bool }

// A limit for each batch that the trace doesn't call clear.
fn lower_limits(trace: Trace, history: [Movement], effort: Effort) -> Map<Code, LowerLimit> {
  claim every real: Reality {
    if real.explains(trace.lot, history) and real.fits_the_books() {
      every batch, least in result { least.grams <= real.in_batch(history.size, batch) }
    }
  }

  dilution = Dilution.of(trace.lot, history)
  var search = Search(dilution.network, dilution.batches, effort), limits = Map<Code, LowerLimit>()
  var cuts = Map<List<Code>, Cut>()  // by the bins that a batch was drawn from

  // The search has to finish with a batch before it brings anything through that batch's reworks,
  // so they go in order of their last draws. Taking one group at a time keeps it in the CPU's
  // cache.
  var affected = dilution.batches.filter_map((batch, drawn) => {
    if trace.batch(batch).status() == :clear { none } else { (batch, try drawn.parcels.last()) }
  })

  affected.sort_by_int(entry => entry.1)
  affected.sort_by_int(entry => search.group_of([entry.1]))
  for (batch, _) in affected {
    invariant every real: Reality {
      if real.explains(trace.lot, history) and real.fits_the_books() {
        (every _, cut in cuts { cut.holds(dilution.network, real) })
          and every code, least in limits { least.grams <= real.in_batch(history.size, code) }
      }
    }

    drawn = dilution.batches[batch]
    takers = search.begin(drawn.parcels)
    edit cut = cuts.get_or_insert(Set.of(drawn.bins).keys().sorted(), Cut {})
    most = cut.update(edit search, dilution.network, drawn.parcels)
    search.finish(drawn.parcels, takers)

    // If the search brought the batch as much as the cut allows, no other cut could allow less.
    limits[batch] = LowerLimit { grams: drawn.grams - most, is_cut_short: search.brought < most }
  }

  limits
}

fn Dilution.of(lot: Code, history: [Movement]) -> Dilution {
  claim every real: Reality {
    if real.explains(lot, history) and real.fits_the_books() {
      result.describes(real, history.size)
    }
  }

  var reworkable = Map<Code, Stock>()
  for movement in history {
    if movement is :rework(rework) { reworkable[rework.batch] = Stock {} }
  }

  var dilution = Dilution { reworkable }
  for done, movement in history {
    invariant every real: Reality {
      if real.explains(lot, history) and real.fits_the_books() { dilution.describes(real, done) }
    }

    dilution.apply(lot, movement, done)
  }

  dilution
}

fn Dilution.apply(edit self, lot: Code, movement: Movement, index: Size) {
  claim every real: Reality {
    if (old self).is_ready(real, lot, movement, index) { @describes(real, index + 1) }
  }

  // By the books, the lot in a bin or a batch is between nothing and its balance, so the rest is
  // too.
  prove every real: Reality {
    if real.is_possible() and real.fits_the_books() and index < real.history.size {
      every code: Code {
        0 <= real.other_at(:held(index + 1, code)) <= balance(real.history, index + 1, code)
          and 0
            <= real.other_at(:left(index + 1, code))
            <= batch_balance(real.history, index + 1, code)
      }
    }
  } by {
    no_more_than_poured(real, index + 1)
  }

  match movement {
    :pour(pour) => {
      fresh = if pour.lot == lot { 0 } else { pour.grams }
      @fill(pour.bin, pour.grams, nothing, fresh, index)
      prove every real: Reality {
        if (old self).is_ready(real, lot, movement, index) { @network.fits(real) }
      }

      prove every real: Reality {
        if (old self).is_ready(real, lot, movement, index) { @describes(real, index + 1) }
      }
    }
    :draw(draw) => {
      parcel = @remove(draw.bin, draw.grams, index)
      prove every real: Reality {
        if (old self).is_ready(real, lot, movement, index) {
          @network.fits(real) and @network.other_in(real, parcel) == real.other_at(:carried(index))
        }
      }

      edit drawn = @batches.get_or_insert(draw.batch, Drawn {})
      drawn.grams += draw.grams
      drawn.parcels.push(parcel)
      if drawn.bins.last() != draw.bin { drawn.bins.push(draw.bin) }
      if edit @reworkable.get(draw.batch) is some(stock) {
        stock.fill(edit @network, draw.grams, parcel, 0, proof_only(:left(index + 1, draw.batch)))
      }

      prove every real: Reality {
        if (old self).is_ready(real, lot, movement, index) { @network.fits(real) }
      }

      prove every real: Reality {
        if (old self).is_ready(real, lot, movement, index) { @describes(real, index + 1) }
      }
    }
    :transfer(transfer) => {
      parcel = @remove(transfer.from, transfer.grams, index)
      prove every real: Reality {
        if (old self).is_ready(real, lot, movement, index) {
          @network.fits(real) and @network.other_in(real, parcel) == real.other_at(:carried(index))
        }
      }

      @fill(transfer.to, transfer.grams, parcel, 0, index)
      prove every real: Reality {
        if (old self).is_ready(real, lot, movement, index) { @network.fits(real) }
      }

      prove every real: Reality {
        if (old self).is_ready(real, lot, movement, index) { @describes(real, index + 1) }
      }
    }
    :cleanout(cleanout) => @bins[cleanout.bin] = Stock {}
    :rework(rework) => {
      edit stock = @reworkable[rework.batch]
      parcel =
        stock.remove(edit @network, rework.grams, proof_only(:left(index + 1, rework.batch)), index)
      prove every real: Reality {
        if (old self).is_ready(real, lot, movement, index) {
          @network.fits(real) and @network.other_in(real, parcel) == real.other_at(:carried(index))
        }
      }

      @fill(rework.bin, rework.grams, parcel, 0, index)
      prove every real: Reality {
        if (old self).is_ready(real, lot, movement, index) { @network.fits(real) }
      }

      prove every real: Reality {
        if (old self).is_ready(real, lot, movement, index) { @describes(real, index + 1) }
      }
    }
  }
}

spec fn Dilution.stock(self, bin: Code) -> Stock { @bins.get(bin) else Stock {} }

fn Dilution.fill(edit self, bin: Code, grams: Grams, added: Size, fresh: Int, index: Size) {
  edit stock = @bins.get_or_insert(bin, Stock {})
  stock.fill(edit @network, grams, added, fresh, proof_only(:held(index + 1, bin)))
}

fn Dilution.remove(edit self, bin: Code, grams: Grams, index: Size) -> Size {
  edit stock = @bins.get_or_insert(bin, Stock {})
  stock.remove(edit @network, grams, proof_only(:held(index + 1, bin)), index)
}

fn Stock.fill(
  edit self,
  edit network: Network,
  grams: Grams,
  added: Size,
  fresh: Int,
  place: ProofOnly<Place>,
) {
  balance = @grams + grams
  step = Step { held: @parcel, added, fresh }
  (kept, _) = network.add(step, balance, place, 0, proof_only(:nowhere))
  self = Stock { grams: balance, parcel: kept }
}

// Whatever the balance doesn't cover is other material.
fn Stock.remove(
  edit self,
  edit network: Network,
  grams: Grams,
  place: ProofOnly<Place>,
  index: Size,
) -> Size {
  balance = max(@grams - grams, 0)
  step = Step { held: @parcel, added: nothing, fresh: max(grams - @grams, 0) }
  (kept, moved) = network.add(step, balance, place, grams, proof_only(:carried(index)))
  self = Stock { grams: balance, parcel: kept }
  moved
}

spec fn Dilution.is_ready(self, real: Reality, lot: Code, next: Movement, index: Int) -> Bool {
  real.is_possible()
    and real.fits_the_books()
    and real.lot == lot
    and real.history.get(index) == some(next)
    and @describes(real, index)
}

spec fn Dilution.describes(self, real: Reality, count: Int) -> Bool {
  @network.fits(real)
    and @network.other_in(real, nothing) == 0
    and (every bin: Code {
      @stock(bin).grams == balance(real.history, count, bin)
        and @stock(bin).parcel < @network.parcels.size
        and @network.other_in(real, @stock(bin).parcel) == real.other_at(:held(count, bin))
    })
    and (every batch, stock in @reworkable {
      stock.grams == batch_balance(real.history, count, batch)
        and stock.parcel < @network.parcels.size
        and @network.other_in(real, stock.parcel) == real.other_at(:left(count, batch))
    })
    and every batch: Code {
      drawn = @batches.get(batch) else Drawn {}
      (every parcel in drawn.parcels { parcel < @network.parcels.size })
        and drawn.grams - @network.other_in_all(real, drawn.parcels) == real.in_batch(count, batch)
    }
}
