// Why it's enough to keep for managers one kind of cleanout, and the voids of movements that could
// have carried the lot.
part of tracing

// Any other movement, entered at any place in the history, leaves the recall at least as wide.
pub proof fn only_a_late_cleanout_narrows(
  lot: Code,
  changed: [Movement],
  history: [Movement],
  position: Int,
) {
  require has_one_more(changed, history, position)
  require not needs_manager(lot, changed[position], history, position)

  claim every batch: Code {
    if follow(lot, history) returns before and follow(lot, changed) returns after {
      after.batch(batch).at_most >= before.batch(batch).at_most
        and if before.batch(batch).status() != :clear { after.batch(batch).status() != :clear }
    }
  }

  stays_as_wide(lot, changed, history, position, changed.size)
}

// `changed` is `history` with a movement put in after its first `position`.
spec fn has_one_more(changed: [Movement], history: [Movement], position: Int) -> Bool {
  0 <= position <= history.size
    and changed.size == history.size + 1
    and (every index in 0..position { changed[index] == history[index] })
    and every index in position..history.size { changed[index + 1] == history[index] }
}

spec fn needs_manager(lot: Code, added: Movement, history: [Movement], position: Int) -> Bool {
  added is :cleanout(cleanout)
    and reaches_bin(lot, history, position, cleanout.bin)
    and is_taken_from(history, position, cleanout.bin)
}

// Whether something leaves the bin after the first `count` movements, and before its next cleanout.
spec fn is_taken_from(history: [Movement], count: Int, bin: Code) -> Bool {
  decreases history.size - count

  0 <= count < history.size
    and not cleans(history[count], bin)
    and (takes_from(history[count], bin) or is_taken_from(history, count + 1, bin))
}

// After `steps` of `changed`, no limit is lower than after `count` of `history`, except in a bin
// that nothing leaves before its next cleanout.
spec fn is_as_wide(
  lot: Code,
  changed: [Movement],
  steps: Int,
  history: [Movement],
  count: Int,
) -> Bool {
  poured_by(lot, changed, steps) >= poured_by(lot, history, count)
    and (every bin: Code {
      bin_limit(lot, changed, steps, bin) >= bin_limit(lot, history, count, bin)
        or not is_taken_from(history, count, bin)
    })
    and every batch: Code {
      batch_limit(lot, changed, steps, batch) >= batch_limit(lot, history, count, batch)
    }
}

proof fn limits_follow_paths(lot: Code, history: [Movement], count: Int) {
  require 0 <= count <= history.size
  claim poured_by(lot, history, count) >= 0
  claim every bin: Code {
    0 <= bin_limit(lot, history, count, bin) <= poured_by(lot, history, count)
      and if bin_limit(lot, history, count, bin) > 0 { reaches_bin(lot, history, count, bin) }
  }

  claim every batch: Code {
    0 <= batch_limit(lot, history, count, batch) <= poured_by(lot, history, count)
      and if batch_limit(lot, history, count, batch) > 0 {
        reaches_batch(lot, history, count, batch)
      }
  }

  if count > 0 { limits_follow_paths(lot, history, count - 1) }
}

proof fn stays_as_wide(
  lot: Code,
  changed: [Movement],
  history: [Movement],
  position: Int,
  steps: Int,
) {
  require has_one_more(changed, history, position), 0 <= steps <= changed.size
  require not needs_manager(lot, changed[position], history, position)
  claim is_as_wide(lot, changed, steps, history, if steps > position { steps - 1 } else { steps })

  if steps > 0 {
    stays_as_wide(lot, changed, history, position, steps - 1)
    limits_follow_paths(lot, changed, steps - 1)
    limits_follow_paths(lot, history, if steps - 1 > position { steps - 2 } else { steps - 1 })
  }
}

// ## Taking a movement out

// Without a movement that no path from the lot ends with, none of the lot's limits is lower.
proof fn only_a_path_narrows(history: [Movement], position: Int) {
  require 0 <= position < history.size

  spec rest = without(history, position)
  claim every lot: Code {
    if not is_on_path(lot, history, position) { is_as_wide_without(lot, history, position) }
  } by {
    limits_stay_without(lot, history, rest, position, rest.size)
    paths_have_limits(lot, history, history.size)
    limits_follow_paths(lot, rest, rest.size)
  }
}

proof fn limits_stay_without(
  lot: Code,
  history: [Movement],
  rest: [Movement],
  position: Int,
  count: Int,
) {
  require has_one_more(history, rest, position), 0 <= count <= rest.size
  require not is_on_path(lot, history, position)

  spec steps = if count >= position { count + 1 } else { count }
  claim poured_by(lot, rest, count) == poured_by(lot, history, steps)
  claim every bin: Code {
    bin_limit(lot, rest, count, bin) >= bin_limit(lot, history, steps, bin)
  }

  claim every batch: Code {
    batch_limit(lot, rest, count, batch) >= batch_limit(lot, history, steps, batch)
  }

  if count > 0 { limits_stay_without(lot, history, rest, position, count - 1) }
  limits_follow_paths(lot, history, position)
}

proof fn paths_have_limits(lot: Code, history: [Movement], count: Int) {
  require 0 <= count <= history.size
  claim every bin: Code {
    if reaches_bin(lot, history, count, bin) { bin_limit(lot, history, count, bin) > 0 }
  }

  claim every batch: Code {
    if reaches_batch(lot, history, count, batch) { batch_limit(lot, history, count, batch) > 0 }
  }

  if count > 0 {
    paths_have_limits(lot, history, count - 1)
    limits_follow_paths(lot, history, count - 1)
  }
}
