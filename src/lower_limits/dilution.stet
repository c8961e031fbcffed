// Turns a history into a network of parcels, and notes which of them each batch drew.
part of tracing

// What a bin holds now, by the books.
data Contents { grams: Int = 0, parcel: Size = nothing }

data Drawn { grams: Int = 0, parcels: List<Size> = [], bins: List<Code> = [] }

type Dilution {
  network: Network = Network(),
  bins: Map<Code, Contents> = Map(),
  batches: Map<Code, Drawn> = Map(),

  // A batch that's ever reworked is also like a bin, which its draws fill and its reworks empty.
  reworkable: Map<Code, Contents>,
}

fn Dilution.of(lot: Code, history: [Movement]) -> Dilution {
  claim every real: Reality {
    if real.explains(lot, history) and real.fits_the_books() {
      result.describes(real, history.size)
    }
  }

  var reworkable = Map<Code, Contents>()
  for movement in history {
    if movement is :rework(rework) { reworkable[rework.batch] = Contents {} }
  }

  var dilution = Dilution { reworkable }
  for done, movement in history {
    invariant every real: Reality {
      if real.explains(lot, history) and real.fits_the_books() { dilution.describes(real, done) }
    }

    dilution.apply(lot, movement, done)
  }

  dilution
}

// `index` is the movement's place in the history, which only the claims need.
fn Dilution.apply(edit self, lot: Code, movement: Movement, index: Size) {
  claim every real: Reality {
    if (old self).is_ready(real, lot, movement, index) { @describes(real, index + 1) }
  }

  proof other_is_within_balances(index)
  match movement {
    :pour(pour) => {
      fresh = if pour.lot == lot { 0 } else { pour.grams }
      @fill(pour.bin, pour.grams, nothing, fresh, index)
    }
    :draw(draw) => {
      parcel = @remove(draw.bin, draw.grams, index)
      @pack(draw, parcel, index)
    }
    :transfer(transfer) => {
      parcel = @remove(transfer.from, transfer.grams, index)
      @fill(transfer.to, transfer.grams, parcel, 0, index)
    }
    :cleanout(cleanout) => @bins[cleanout.bin] = Contents {}
    :rework(rework) => {
      parcel = @unpack(rework, index)
      @fill(rework.bin, rework.grams, parcel, 0, index)
    }
  }
}

fn Dilution.fill(edit self, bin: Code, grams: Grams, added: Size, fresh: Int, index: Size) {
  edit contents = @bins.get_or_insert(bin, Contents {})
  contents.fill(edit @network, grams, added, fresh, proof_only(:held(index + 1, bin)))
}

fn Dilution.remove(edit self, bin: Code, grams: Grams, index: Size) -> Size {
  edit contents = @bins.get_or_insert(bin, Contents {})
  contents.remove(edit @network, grams, proof_only(:held(index + 1, bin)), index)
}

fn Dilution.pack(edit self, draw: Draw, parcel: Size, index: Size) {
  edit drawn = @batches.get_or_insert(draw.batch, Drawn {})
  drawn.grams += draw.grams
  drawn.parcels.push(parcel)
  if drawn.bins.last() != draw.bin { drawn.bins.push(draw.bin) }
  if edit @reworkable.get(draw.batch) is some(contents) {
    contents.fill(edit @network, draw.grams, parcel, 0, proof_only(:left(index + 1, draw.batch)))
  }
}

fn Dilution.unpack(edit self, rework: Rework, index: Size) -> Size {
  edit contents = @reworkable[rework.batch]
  contents.remove(edit @network, rework.grams, proof_only(:left(index + 1, rework.batch)), index)
}

fn Contents.fill(
  edit self,
  edit network: Network,
  grams: Grams,
  added: Size,
  fresh: Int,
  place: ProofOnly<Place>,
) {
  balance = @grams + grams
  step = Step { held: @parcel, added, fresh }
  (kept, _) = network.add(step, balance, place, 0, proof_only(:nowhere))
  self = Contents { grams: balance, parcel: kept }
}

// Whatever the balance doesn't cover is other material.
fn Contents.remove(
  edit self,
  edit network: Network,
  grams: Grams,
  place: ProofOnly<Place>,
  index: Size,
) -> Size {
  balance = max(@grams - grams, 0)
  step = Step { held: @parcel, added: nothing, fresh: max(grams - @grams, 0) }
  (kept, moved) = network.add(step, balance, place, grams, proof_only(:carried(index)))
  self = Contents { grams: balance, parcel: kept }
  moved
}

// ## For claims

spec fn Dilution.contents(self, bin: Code) -> Contents { @bins.get(bin) else Contents {} }

spec fn Dilution.is_ready(self, real: Reality, lot: Code, next: Movement, index: Int) -> Bool {
  real.is_possible()
    and real.fits_the_books()
    and real.lot == lot
    and real.history.get(index) == some(next)
    and @describes(real, index)
}

spec fn Dilution.describes(self, real: Reality, count: Int) -> Bool {
  @network.fits(real)
    and @network.other_in(real, nothing) == 0
    and (every bin: Code {
      @contents(bin).grams == balance(real.history, count, bin)
        and @contents(bin).parcel < @network.parcels.size
        and @network.other_in(real, @contents(bin).parcel) == real.other_at(:held(count, bin))
    })
    and (every batch, contents in @reworkable {
      contents.grams == batch_balance(real.history, count, batch)
        and contents.parcel < @network.parcels.size
        and @network.other_in(real, contents.parcel) == real.other_at(:left(count, batch))
    })
    and every batch: Code {
      drawn = @batches.get(batch) else Drawn {}
      (every parcel in drawn.parcels { parcel < @network.parcels.size })
        and drawn.grams - @network.other_in_all(real, drawn.parcels) == real.in_batch(count, batch)
    }
}

// By the books, the lot in a bin or a batch is between nothing and its balance, so the rest is too.
proof fn other_is_within_balances(index: Size) {
  claim every real: Reality {
    if real.is_possible() and real.fits_the_books() and index < real.history.size {
      every code: Code {
        (in_bin, in_batch) =
          (real.other_at(:held(index + 1, code)), real.other_at(:left(index + 1, code)))
        0 <= in_bin <= balance(real.history, index + 1, code)
          and 0 <= in_batch <= batch_balance(real.history, index + 1, code)
      }
    }
  } by {
    no_more_than_poured(real, index + 1)  // This shows that the lot is never negative.
  }
}
