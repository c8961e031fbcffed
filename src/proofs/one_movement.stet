// What one movement more or less does to the upper limits. These lemmas compare two histories.
//
// A late record lowers none, unless it's the kind of cleanout that needs a manager. A void lowers
// none, unless its movement could have carried the lot. An extra cleanout raises none.
part of tracing

// `changed` is `history` with a movement put in after its first `position`.
spec fn has_one_more(changed: [Movement], history: [Movement], position: Int) -> Bool {
  0 <= position <= history.size
    and changed.size == history.size + 1
    and (every index in 0..position { changed[index] == history[index] })
    and every index in position..history.size { changed[index + 1] == history[index] }
}

// ## A late record

// A movement that needs no manager, entered at any place in the history, leaves the recall at least
// as wide.
pub proof fn only_a_late_cleanout_narrows(
  lot: Code,
  changed: [Movement],
  history: [Movement],
  position: Int,
) {
  require has_one_more(changed, history, position)
  require not needs_manager(lot, changed[position], history, position)

  claim every batch: Code {
    if follow(lot, history) returns before and follow(lot, changed) returns after {
      after.batch(batch).at_most >= before.batch(batch).at_most
        and if before.batch(batch).status() != :clear { after.batch(batch).status() != :clear }
    }
  }

  no_limit_falls(lot, changed, history, position, changed.size)
}

spec fn needs_manager(lot: Code, added: Movement, history: [Movement], position: Int) -> Bool {
  added is :cleanout(cleanout)
    and reaches_bin(lot, history, position, cleanout.bin)
    and is_taken_from(history, position, cleanout.bin)
}

// Whether something leaves the bin after the first `count` movements, and before its next cleanout.
spec fn is_taken_from(history: [Movement], count: Int, bin: Code) -> Bool {
  decreases history.size - count

  0 <= count < history.size
    and not cleans(history[count], bin)
    and (takes_from(history[count], bin) or is_taken_from(history, count + 1, bin))
}

// After `steps` of `changed`, no limit is lower than after `count` of `history`, except in a bin
// that nothing leaves before its next cleanout.
spec fn no_limit_fell_so_far(
  lot: Code,
  changed: [Movement],
  steps: Int,
  history: [Movement],
  count: Int,
) -> Bool {
  poured_by(lot, changed, steps) >= poured_by(lot, history, count)
    and (every bin: Code {
      bin_limit(lot, changed, steps, bin) >= bin_limit(lot, history, count, bin)
        or not is_taken_from(history, count, bin)
    })
    and every batch: Code {
      batch_limit(lot, changed, steps, batch) >= batch_limit(lot, history, count, batch)
    }
}

proof fn no_limit_falls(
  lot: Code,
  changed: [Movement],
  history: [Movement],
  position: Int,
  steps: Int,
) {
  require has_one_more(changed, history, position), 0 <= steps <= changed.size
  require not needs_manager(lot, changed[position], history, position)
  claim no_limit_fell_so_far(
    lot,
    changed,
    steps,
    history,
    if steps > position { steps - 1 } else { steps },
  )

  if steps > 0 {
    no_limit_falls(lot, changed, history, position, steps - 1)
    limits_follow_paths(lot, changed, steps - 1)
    limits_follow_paths(lot, history, if steps - 1 > position { steps - 2 } else { steps - 1 })
  }
}

// ## A void

// Without a movement that no path from the lot ends with, none of the lot's limits is lower.
proof fn only_a_path_narrows(history: [Movement], position: Int) {
  require 0 <= position < history.size

  spec rest = without(history, position)
  claim every lot: Code {
    if not is_on_path(lot, history, position) { void_lowers_no_limit(lot, history, position) }
  } by {
    limits_stay_without(lot, history, rest, position, rest.size)
    paths_have_limits(lot, history, history.size)
    limits_follow_paths(lot, rest, rest.size)
  }
}

proof fn limits_stay_without(
  lot: Code,
  history: [Movement],
  rest: [Movement],
  position: Int,
  count: Int,
) {
  require has_one_more(history, rest, position), 0 <= count <= rest.size
  require not is_on_path(lot, history, position)

  spec steps = if count >= position { count + 1 } else { count }
  claim poured_by(lot, rest, count) == poured_by(lot, history, steps)
  claim every bin: Code {
    bin_limit(lot, rest, count, bin) >= bin_limit(lot, history, steps, bin)
  }

  claim every batch: Code {
    batch_limit(lot, rest, count, batch) >= batch_limit(lot, history, steps, batch)
  }

  if count > 0 { limits_stay_without(lot, history, rest, position, count - 1) }
  limits_follow_paths(lot, history, position)
}

// ## An extra cleanout

// `changed` is `history` with a cleanout put in after its first `position` movements.
pub spec fn has_one_more_cleanout(changed: [Movement], history: [Movement], position: Int) -> Bool {
  has_one_more(changed, history, position) and changed[position] is :cleanout(_)
}

// After `steps` of `changed`, as much is poured and drawn as after `count` of `history`, and no
// limit is higher.
spec fn no_limit_rose_so_far(
  lot: Code,
  changed: [Movement],
  steps: Int,
  history: [Movement],
  count: Int,
) -> Bool {
  0 <= steps <= changed.size
    and 0 <= count <= history.size
    and poured_by(lot, changed, steps) == poured_by(lot, history, count)
    and (every bin: Code {
      bin_limit(lot, changed, steps, bin) <= bin_limit(lot, history, count, bin)
    })
    and every batch: Code {
      batch_limit(lot, changed, steps, batch) <= batch_limit(lot, history, count, batch)
        and changed[..steps].sum(movement => grams_drawn(batch, movement))
          == history[..count].sum(movement => grams_drawn(batch, movement))
    }
}

proof fn the_cleanout(lot: Code, changed: [Movement], history: [Movement], count: Int) {
  require no_limit_rose_so_far(lot, changed, count, history, count)
  require count < changed.size, changed[count] is :cleanout(_)
  claim no_limit_rose_so_far(lot, changed, count + 1, history, count)

  limits_follow_paths(lot, history, count)
}

proof fn no_limit_rises(
  lot: Code,
  changed: [Movement],
  history: [Movement],
  position: Int,
  steps: Int,
) {
  require has_one_more_cleanout(changed, history, position), 0 <= steps <= changed.size
  claim no_limit_rose_so_far(
    lot,
    changed,
    steps,
    history,
    if steps > position { steps - 1 } else { steps },
  )

  if steps > 0 {
    no_limit_rises(lot, changed, history, position, steps - 1)
    if steps - 1 == position { the_cleanout(lot, changed, history, position) }
  }
}

pub proof fn cleanout_raises_no_limit(
  lot: Code,
  changed: [Movement],
  history: [Movement],
  position: Int,
) {
  require has_one_more_cleanout(changed, history, position)

  claim changed.sum(movement => grams_poured(lot, movement))
    == history.sum(movement => grams_poured(lot, movement))
  claim every batch: Code {
    batch_limit(lot, changed, changed.size, batch) <= batch_limit(lot, history, history.size, batch)
      and changed.sum(movement => grams_drawn(batch, movement))
        == history.sum(movement => grams_drawn(batch, movement))
  }

  no_limit_rises(lot, changed, history, position, changed.size)
}
