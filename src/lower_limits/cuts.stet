// A cut is some steps, taken together. What passes through them is counted just once, where it
// enters them. That's safe for any steps at all, so nothing here depends on the search being right.
part of tracing

// `counted` has parcels that its steps gave out and no later one took in, and together they have no
// more than `most` of other material. The next search goes through its `open` steps, and stops at
// the others, which are those before `closed_before`.
data Cut {
  most: Int = 0,
  counted: Set<Size> = Set(),
  open: Set<Size> = Set(),
  closed_before: Size = 0,
}

// The most other material that could be in `drawn`, all together.
//
// In a long run, a batch's cut is that of the last one from the same bins, with a few more steps.
// So the search first stops at that cut's steps, and the cut is extended. If the search can then
// bring as much as that allows, it needn't go back through the run to see that there's no more.
fn Cut.update(edit self, edit search: Search, network: Network, drawn: [Size]) -> Int {
  claim every real: Reality {
    if network.fits(real) and (old self).holds(network, real) {
      @holds(network, real) and network.other_in_all(real, drawn) <= result
    }
  }

  apart = drawn.sum(parcel => network.parcels[parcel].most_other)
  var dry = search.find_dry(network, drawn, enough: apart, closed_before: @closed_before)
  if dry.any(step => search.is_closed(step)) {
    @extend(network, dry.filter(step => not search.is_closed(step) and not @open.has(step)))
    most = @most_other(network, drawn)
    all_dry = search.find_dry(network, drawn, enough: most, closed_before: 0)
    if search.brought == most {
      @close(edit search, dry, drawn)
      return most
    }

    dry = all_dry
  }

  if dry.is_empty() { return apart }
  self = Cut {}
  @extend(network, dry)
  most = @most_other(network, drawn)
  @close(edit search, dry, drawn)
  most
}

// The limits are tightest if the steps are in time order.
fn Cut.extend(edit self, network: Network, steps: [Size]) {
  claim every real: Reality {
    if network.fits(real) and (old self).holds(network, real) { @holds(network, real) }
  }

  for index in steps {
    step = network.steps[index]
    @most += network.uncounted(edit @counted, step.held)
      + network.uncounted(edit @counted, step.added)
      + step.fresh
    @counted.add(kept_by(index))
    @counted.add(moved_by(index))
  }
}

// The next batch will want what this one drew, and may have to take back the transfers that led up
// to it. So the steps since its first draw stay open, and as many again. The rest are forgotten.
fn Cut.close(edit self, edit search: Search, dry: [Size], drawn: [Size]) {
  claim every real: Reality {
    every network: Network {
      if network.fits(real) and (old self).holds(network, real) { @holds(network, real) }
    }
  }

  earlier = dry.partition_point(step => step < maker_of(drawn[0]))
  first_open = max(@closed_before, dry[max(2 * earlier - dry.size, 0)])
  if first_open == dry[0] and @closed_before == 0 {
    self = Cut {}  // With nothing closed, it would save no work.
    return
  }

  for step in dry { search.visits[step].is_in_a_cut = true }
  @closed_before = first_open
  @open = Set.of(dry.filter(step => step >= first_open))
  @counted.retain(parcel => max(maker_of(parcel), search.taken_by[parcel]) >= first_open)
  @counted.shrink_to_fit()
}

fn Cut.most_other(edit self, network: Network, drawn: [Size]) -> Int {
  claim every real: Reality {
    if network.fits(real) and (old self).holds(network, real) {
      @holds(network, real) and network.other_in_all(real, drawn) <= result
    }
  }

  var most = @most, used = List<Size>()
  for done, parcel in drawn {
    invariant @most == old @most
    invariant every real: Reality {
      if network.fits(real) and (old self).holds(network, real) {
        left = network.other_in_all(real, @counted.keys())
        network.other_in_all(real, drawn[..done]) + left <= most
          and network.other_in_all(real, used) + left <= @most
      }
    }

    if @counted.swap_remove(parcel) {
      used.push(parcel)
    } else {
      most += network.parcels[parcel].most_other
    }
  }

  // A rework may take them on, to a step that's added later.
  for done, parcel in used {
    invariant every real: Reality {
      if network.fits(real) and (old self).holds(network, real) {
        network.other_in_all(real, used[done..]) + network.other_in_all(real, @counted.keys())
          <= @most
      }
    }

    @counted.add(parcel)
  }

  most
}

// Uses a parcel up, and returns the most other material in it that hasn't been counted.
fn Network.uncounted(self, edit counted: Set<Size>, parcel: Size) -> Int {
  claim every real: Reality {
    if @fits(real) {
      @other_in(real, parcel) + @other_in_all(real, counted.keys())
        <= result + @other_in_all(real, (old counted).keys())
    }
  }

  if counted.swap_remove(parcel) { 0 } else { @parcels[parcel].most_other }
}

// ## For claims

spec fn Cut.holds(self, network: Network, real: Reality) -> Bool {
  network.other_in_all(real, @counted.keys()) <= @most
}
