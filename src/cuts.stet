// A cut is some steps, taken together. What passes through them is counted just once, where it
// enters them. That's safe for any steps at all, so nothing here depends on the search being right.
part of tracing

// `counted` has the parcels that its steps gave out and no later one took in, and together they
// have no more than `most` of other material. None of its steps before `closed_before` has any to
// spare.
data Cut { most: Int = 0, counted: Set<Size> = Set(), closed_before: Size = 0 }

// The most other material that could be in `drawn`, all together.
//
// In a long run, each batch's cut is the last one's with a few more steps. So the search stops at
// the closed steps of an earlier cut, and that cut is extended. If it then allows more than the
// search could bring, it's dropped, and the search goes on through its steps.
fn most_other(edit search: Search, edit cuts: List<Cut>, network: Network, drawn: [Size]) -> Int {
  claim every real: Reality {
    if network.fits(real) and all_hold(old cuts, network, real) {
      all_hold(cuts, network, real) and network.other_in_all(real, drawn) <= result
    }
  }

  loop {
    invariant every real: Reality {
      if network.fits(real) and all_hold(old cuts, network, real) { all_hold(cuts, network, real) }
    }

    dry = search.find_dry(network, cuts, drawn)
    earlier = dry.first_where(step => search.is_closed(cuts, step)).map(step => search.cut_of(step))
    if earlier is none { cuts.push(Cut {}) }
    id = earlier else cuts.size - 1

    // A step is in one cut at most, so that they take little memory.
    for step in dry {
      invariant every real: Reality {
        if network.fits(real) and all_hold(old cuts, network, real) {
          all_hold(cuts, network, real)
        }
      }

      was_in = search.move_to_cut(step, id)
      if was_in != id {
        cuts[was_in] = Cut {}
        cuts[id].add(network, step)
      }
    }

    cuts[id].closed_before = open_from(dry, maker_of(drawn[0]))
    most = cuts[id].most_other(network, drawn)
    if earlier is none or most == search.brought_to(drawn) { return most }
    cuts[id] = Cut {}
  }
}

// The next batch will want what this one drew, and may have to take back the transfers that led up
// to it. So the steps since its first draw stay open, and as many again.
fn open_from(dry: [Size], first_draw: Size) -> Size {
  earlier = dry.partition_point(step => step < first_draw)
  dry.get(max(2 * earlier - dry.size, 0)) else 0
}

// The limits are tightest if steps are added in time order.
fn Cut.add(edit self, network: Network, index: Size) {
  claim every real: Reality {
    if network.fits(real) and (old self).holds(network, real) { @holds(network, real) }
  }

  step = network.steps[index]
  @most += network.uncounted(edit @counted, step.held)
    + network.uncounted(edit @counted, step.added)
    + step.fresh
  @counted.add(2 * index)
  @counted.add(2 * index + 1)
}

fn Cut.most_other(edit self, network: Network, drawn: [Size]) -> Int {
  claim every real: Reality {
    if network.fits(real) and (old self).holds(network, real) {
      @holds(network, real) and network.other_in_all(real, drawn) <= result
    }
  }

  var most = @most, used = List<Size>()
  for done, parcel in drawn {
    invariant @most == old @most
    invariant every real: Reality {
      if network.fits(real) and (old self).holds(network, real) {
        left = network.other_in_all(real, @counted.keys())
        network.other_in_all(real, drawn[..done]) + left <= most
          and network.other_in_all(real, used) + left <= @most
      }
    }

    if @counted.swap_remove(parcel) {
      used.push(parcel)
    } else {
      most += network.parcels[parcel].most_other
    }
  }

  // A rework may take them on, to a step that's added later.
  for done, parcel in used {
    invariant @most == old @most
    invariant every real: Reality {
      if network.fits(real) and (old self).holds(network, real) {
        network.other_in_all(real, used[done..]) + network.other_in_all(real, @counted.keys())
          <= @most
      }
    }

    @counted.add(parcel)
  }

  most
}

// Uses a parcel up, and returns the most other material in it that hasn't been counted.
fn Network.uncounted(self, edit counted: Set<Size>, parcel: Size) -> Int {
  claim every real: Reality {
    if @fits(real) {
      @other_in(real, parcel) + @other_in_all(real, counted.keys())
        <= result + @other_in_all(real, (old counted).keys())
    }
  }

  if counted.swap_remove(parcel) { 0 } else { @parcels[parcel].most_other }
}

// ## For claims

spec fn Cut.holds(self, network: Network, real: Reality) -> Bool {
  network.other_in_all(real, @counted.keys()) <= @most
}

spec fn all_hold(cuts: [Cut], network: Network, real: Reality) -> Bool {
  every cut in cuts { cut.holds(network, real) }
}
