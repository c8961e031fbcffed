// Where the books don't add up. A movement that takes more than its bin's balance is the mark of a
// missing pour or a wrong date, which may have left a batch clear.
import json { Json }
import ./movement { Draw, History, Stamp, Transfer }
import ./terms { Code, Grams }
import ./tracing

// Only a draw has a `batch`.
pub data Shortfall is Json { id: Int, at: Moment, bin: Code, batch: Code?, short_grams: Int }

pub fn find(history: History) -> List<Shortfall> {
  claim are_listed(result, history)

  var balances = Map<Code, Int>(), found = List<Shortfall>()
  for done, movement in history.movements {
    invariant every bin: Code {
      (balances.get(bin) else 0) == tracing.balance(history.movements, done, bin)
    }

    invariant found == range_list(0, done).filter_map(index => shortfall_at(history, index))

    Stamp { id, at } = history.stamps[done]
    match movement {
      :pour(pour) => balances.get_or_insert(pour.bin, 0) += pour.grams
      :draw(Draw { bin, batch, grams }) => {
        short_grams = remove(edit balances, bin, grams) else continue
        found.push(Shortfall { id, at, bin, batch, short_grams })
      }
      :transfer(Transfer { from, to, grams }) => {
        if remove(edit balances, from, grams) is some(short_grams) {
          found.push(Shortfall { id, at, bin: from, batch: none, short_grams })
        }

        balances.get_or_insert(to, 0) += grams
      }
      :cleanout(cleanout) => balances[cleanout.bin] = 0
      :rework(rework) => balances.get_or_insert(rework.bin, 0) += rework.grams
    }
  }

  found.sort_by(shortfall => (shortfall.at, shortfall.id))
  found
}

// Returns the excess, if the bin's balance didn't cover `grams`.
fn remove(edit balances: Map<Code, Int>, bin: Code, grams: Grams) -> Int? {
  held = balances.get(bin) else 0
  balances[bin] = max(held - grams, 0)
  if grams > held { grams - held } else { none }
}

// One entry for each movement that's short and no others, in order of time and then of id.
pub spec fn are_listed(listed: [Shortfall], history: History) -> Bool {
  is_permutation(
    listed,
    range_list(0, history.movements.size).filter_map(index => shortfall_at(history, index)),
  )
    and every i in 1..listed.size {
      (listed[i - 1].at, listed[i - 1].id) <= (listed[i].at, listed[i].id)
    }
}

spec fn shortfall_at(history: History, index: Int) -> Shortfall? {
  Stamp { id, at } = try history.stamps.get(index)
  (bin, batch, grams): (Code, Code?, Grams) = match try history.movements.get(index) {
    :draw(draw) => (draw.bin, some(draw.batch), draw.grams)
    :transfer(transfer) => (transfer.from, none, transfer.grams)
    :pour(_) | :cleanout(_) | :rework(_) => return none
  }

  held = tracing.balance(history.movements, index, bin)
  if grams > held { Shortfall { id, at, bin, batch, short_grams: grams - held } } else { none }
}
