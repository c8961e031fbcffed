// How a recall spread from batch to batch.
import json { Json }
import ./movement { History, Rework, Stamp }
import ./terms { Code, Grams }
import ./tracing { Trace }

pub data MarkedRework is Json {
  id: Int,
  at: Moment,
  batch: Code,
  bin: Code,
  grams: Grams,
  at_most_grams: Int,
}

// A batch's reworks follow all of its draws, so the limit that it ends with is the one they had.
pub fn find(trace: Trace, history: History) -> List<MarkedRework> {
  claim are_listed(result, trace, history)

  var found = List<MarkedRework>()
  for done, movement in history.movements {
    invariant found == range_list(0, done).filter_map(index => rework_at(trace, history, index))

    :rework(Rework { batch, bin, grams }) = movement else continue
    source = trace.batch(batch)
    if source.status() == :clear { continue }
    Stamp { id, at } = history.stamps[done]
    found.push(MarkedRework {
      id,
      at,
      batch,
      bin,
      grams,
      at_most_grams: source.part(grams).at_most,
    })
  }

  found.sort_by(rework => (rework.at, rework.id))
  found
}

// One entry for each rework of a batch that isn't clear and no others, in order of time and then
// of id.
pub spec fn are_listed(listed: [MarkedRework], trace: Trace, history: History) -> Bool {
  is_permutation(
    listed,
    range_list(0, history.movements.size).filter_map(index => rework_at(trace, history, index)),
  )
    and every i in 1..listed.size {
      (listed[i - 1].at, listed[i - 1].id) <= (listed[i].at, listed[i].id)
    }
}

spec fn rework_at(trace: Trace, history: History, index: Int) -> MarkedRework? {
  Stamp { id, at } = try history.stamps.get(index)
  :rework(Rework { batch, bin, grams }) = try history.movements.get(index) else return none
  if trace.batch(batch).status() == :clear { return none }
  MarkedRework { id, at, batch, bin, grams, at_most_grams: min(grams, trace.batch(batch).at_most) }
}
