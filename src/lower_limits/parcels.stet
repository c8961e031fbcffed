// The routes by which other material, meaning any that isn't the lot, could pass through the bins.
// A parcel is what a bin or a reworked batch held between two movements, or what one movement
// carried. A step turns two parcels into two new ones.
part of tracing

// What a parcel stands for. `held` is a bin after so many movements, and `left` is a batch.
spec type Place = nowhere | held(Int, Code) | left(Int, Code) | carried(Int)

data Parcel { most_other: Int, place: ProofOnly<Place> }

// It takes in the parcel that its bin `held`, and one that's `added`. `fresh` is other material
// that comes from no parcel.
data Step { held: Size, added: Size, fresh: Int }

// Each step makes two parcels, which are what stays in its bin and what leaves.
fn kept_by(step: Size) -> Size { 2 * step }

fn moved_by(step: Size) -> Size { 2 * step + 1 }

fn maker_of(parcel: Size) -> Size { parcel / 2 }

// The first step makes this parcel, which stands in wherever there's none.
const nothing: Size = 0

type Network { steps: List<Step>, parcels: List<Parcel> }
  claim @parcels.size == 2 * @steps.size > 0
  claim every step in @steps { step.held < @parcels.size and step.added < @parcels.size }

fn Network.new() -> Network {
  claim every real: Reality { result.fits(real) and result.other_in(real, nothing) == 0 }

  empty = Parcel { most_other: 0, place: proof_only(:nowhere) }
  Network { steps: [Step { held: nothing, added: nothing, fresh: 0 }], parcels: [empty, empty] }
}

// Adds a step, and returns the parcels that stay in the bin and that leave it. They weigh `kept`
// and `moved`.
fn Network.add(
  edit self,
  step: Step,
  kept: Int,
  kept_at: ProofOnly<Place>,
  moved: Int,
  moved_at: ProofOnly<Place>,
) -> (Size, Size) {
  require step.held < @parcels.size, step.added < @parcels.size

  claim result.0 == old @parcels.size and result.1 == result.0 + 1 == @parcels.size - 1
  claim every real: Reality {
    @other_in(real, result.0) == real.other_at(kept_at)
      and @other_in(real, result.1) == real.other_at(moved_at)
      and every parcel in 0..result.0 {
        @other_in(real, parcel) == (old self).other_in(real, parcel)
      }
  }

  claim every real: Reality {
    if (old self).fits(real)
        and 0 <= real.other_at(kept_at) <= kept
        and 0 <= real.other_at(moved_at) <= moved
        and real.other_at(kept_at) + real.other_at(moved_at) <= (old self).other_into(real, step) {
      @fits(real)
    }
  }

  other = @parcels[step.held].most_other + @parcels[step.added].most_other + step.fresh
  @steps.push(step)
  @parcels.push(Parcel { most_other: min(other, kept), place: kept_at })
  @parcels.push(Parcel { most_other: min(other, moved), place: moved_at })
  (@parcels.size - 2, @parcels.size - 1)
}

// ## For claims

spec fn Reality.other_at(self, place: Place) -> Int {
  match place {
    :nowhere => 0
    :held(count, bin) => balance(@history, count, bin) - @in_bin(count, bin)
    :left(count, batch) => batch_balance(@history, count, batch) - @left_in_batch(count, batch)
    :carried(index) => match @history.get(index) {
      some(:draw(draw)) => draw.grams - @carried_by(index)
      some(:transfer(transfer)) => transfer.grams - @carried_by(index)
      some(:rework(rework)) => rework.grams - @carried_by(index)
      else => 0
    }
  }
}

spec fn Network.other_in(self, real: Reality, parcel: Int) -> Int {
  if 0 <= parcel < @parcels.size { real.other_at(@parcels[parcel].place) } else { 0 }
}

spec fn Network.other_in_all(self, real: Reality, parcels: [Size]) -> Int {
  parcels.sum(parcel => @other_in(real, parcel))
}

spec fn Network.other_into(self, real: Reality, step: Step) -> Int {
  @other_in(real, step.held) + @other_in(real, step.added) + step.fresh
}

// Each parcel is within its limit, and no step gives out more other material than it takes in.
// This numbers a step's parcels for itself, so that a slip in `kept_by` or `moved_by` fails a
// proof.
spec fn Network.fits(self, real: Reality) -> Bool {
  (every id, parcel in @parcels { 0 <= @other_in(real, id) <= parcel.most_other })
    and every index, step in @steps {
      @other_in(real, 2 * index) + @other_in(real, 2 * index + 1) <= @other_into(real, step)
    }
}
