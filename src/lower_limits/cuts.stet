// A cut is some steps, taken together. What passes through them is counted just once, where it
// enters them. That's safe for any steps at all, so nothing here depends on the search being right.
part of tracing

// `counted` has parcels that its steps gave out and no later one took in, and together they have no
// more than `most` of other material. The next search goes through its `open` steps, and stops at
// the others, which are those before `closed_before`.
data Cut {
  most: Int = 0,
  counted: Set<Size> = Set(),
  open: Set<Size> = Set(),
  closed_before: Size? = none,
}

// The most other material that could be in `drawn`, all together.
//
// In a long run, a batch's cut is that of the last one from the same bins, with a few more steps.
// So the search first stops at that cut's closed steps, and if it comes to one, the cut carries on.
fn Cut.update(edit self, edit search: Search, network: Network, drawn: [Size]) -> Int {
  claim every real: Reality {
    if network.fits(real) and (old self).holds(network, real) {
      @holds(network, real) and network.other_in_all(real, drawn) <= result
    }
  }

  goal = Goal { enough: network.most_apart(drawn), closed_before: @closed_before }
  dry = search.find_dry(network, drawn, goal)
  if dry.any(step => search.is_closed(step, @closed_before)) {
    @carry_on(edit search, network, drawn, dry)
  } else {
    @start_over(edit search, network, drawn, dry)
  }
}

// Adds the dry steps that are new, and searches again with none closed. If that brings as much as
// the cut now allows, it needn't go back through the run to see that there's no more.
fn Cut.carry_on(
  edit self,
  edit search: Search,
  network: Network,
  drawn: [Size],
  dry: [Size],
) -> Int {
  added = dry.filter(step => not search.is_closed(step, @closed_before) and not @open.has(step))
  @extend(network, added)
  most = @most_other(network, drawn)
  all_dry = search.find_dry(network, drawn, Goal { enough: most })
  if search.grams_brought() != most { return @start_over(edit search, network, drawn, all_dry) }
  @close(edit search, dry, drawn)
  most
}

// Makes a new cut of the dry steps. If there are none, the old one is kept for a later batch.
fn Cut.start_over(
  edit self,
  edit search: Search,
  network: Network,
  drawn: [Size],
  dry: [Size],
) -> Int {
  if dry.is_empty() { return network.most_apart(drawn) }
  self = Cut {}
  @extend(network, dry)
  most = @most_other(network, drawn)
  @close(edit search, dry, drawn)
  most
}

// The limits are tightest if the steps are in time order.
fn Cut.extend(edit self, network: Network, steps: [Size]) {
  claim every real: Reality {
    if network.fits(real) and (old self).holds(network, real) { @holds(network, real) }
  }

  for index in steps {
    step = network.steps[index]
    @most += network.uncounted(edit @counted, step.held)
      + network.uncounted(edit @counted, step.added)
      + step.fresh
    @counted.add(kept_by(index))
    @counted.add(moved_by(index))
  }
}

// The next batch will want what this one drew, and may have to take back the transfers that led up
// to it. So the steps since its first draw stay open, and as many again. The rest are forgotten.
fn Cut.close(edit self, edit search: Search, dry: [Size], drawn: [Size]) {
  claim every real: Reality {
    every network: Network {
      if network.fits(real) and (old self).holds(network, real) { @holds(network, real) }
    }
  }

  earlier = dry.partition_point(step => step < maker_of(drawn[0]))
  var first_open = dry[max(2 * earlier - dry.size, 0)]
  if @closed_before is some(already) {
    first_open = max(first_open, already)
  } else if first_open == dry[0] {
    self = Cut {}  // With nothing closed, it would save no work.
    return
  }

  search.mark_in_a_cut(dry)
  @closed_before = first_open
  @open = Set.of(dry.filter(step => step >= first_open))
  @counted.retain(parcel => search.last_step_of(parcel) >= first_open)
  @counted.shrink_to_fit()
}

fn Cut.most_other(edit self, network: Network, drawn: [Size]) -> Int {
  claim every real: Reality {
    if network.fits(real) and (old self).holds(network, real) {
      @holds(network, real) and network.other_in_all(real, drawn) <= result
    }
  }

  var most = @most, used = List<Size>()
  for done, parcel in drawn {
    invariant @most == old @most
    invariant every real: Reality {
      if network.fits(real) and (old self).holds(network, real) {
        left = network.other_in_all(real, @counted.keys())
        network.other_in_all(real, drawn[..done]) + left <= most
          and network.other_in_all(real, used) + left <= @most
      }
    }

    if @counted.swap_remove(parcel) {
      used.push(parcel)
    } else {
      most += network.parcels[parcel].most_other
    }
  }

  // A rework may take them on, to a step that's added later.
  for done, parcel in used {
    invariant every real: Reality {
      if network.fits(real) and (old self).holds(network, real) {
        network.other_in_all(real, used[done..]) + network.other_in_all(real, @counted.keys())
          <= @most
      }
    }

    @counted.add(parcel)
  }

  most
}

// The most other material in the parcels, if each is counted alone.
fn Network.most_apart(self, parcels: [Size]) -> Int {
  parcels.sum(parcel => @parcels[parcel].most_other)
}

// Uses a parcel up, and returns the most other material in it that hasn't been counted.
fn Network.uncounted(self, edit counted: Set<Size>, parcel: Size) -> Int {
  claim every real: Reality {
    if @fits(real) {
      @other_in(real, parcel) + @other_in_all(real, counted.keys())
        <= result + @other_in_all(real, (old counted).keys())
    }
  }

  if counted.swap_remove(parcel) { 0 } else { @parcels[parcel].most_other }
}

// ## For claims

spec fn Cut.holds(self, network: Network, real: Reality) -> Bool {
  network.other_in_all(real, @counted.keys()) <= @most
}
