// Tries every way that bins A, B and C could have mixed, and every part of a batch that could have
// been reworked, down to the gram, if the books are right.
import ./movement { Movement }
import ./terms { Code }

// The grams in each bin, and then in each batch that's reworked.
type Holdings = List<Int>

// The places in those that a movement takes from and adds to.
data Ends { from: Int? = none, to: Int? = none }

fn place_of(bin: Code) -> Int { Int(bin[0] - 'A') }

fn ends_of(movement: Movement, reworked: [Code]) -> Ends {
  match movement {
    :pour(pour) => Ends { to: place_of(pour.bin) }
    :draw(draw) => Ends { from: place_of(draw.bin), to: reworked.find(draw.batch).map(n => n + 3) }
    :transfer(transfer) => Ends { from: place_of(transfer.from), to: place_of(transfer.to) }
    :cleanout(cleanout) => Ends { from: place_of(cleanout.bin) }
    :rework(rework) => Ends {
      from: reworked.find(rework.batch).map(n => n + 3),
      to: place_of(rework.bin),
    }
  }
}

fn reworked_in(history: [Movement]) -> List<Code> {
  var batches = List<Code>()
  for movement in history {
    if movement is :rework(rework) { batches.push_unique(rework.batch) }
  }

  batches
}

// The least of lot L that any of those ways leaves in the batch.
pub fn least_in(batch: Code, history: [Movement]) -> Int {
  reworked = reworked_in(history)

  // For each way that the lot may lie, the least that the batch could have by then.
  var ways = Map<Holdings, Int>(), balances = List.filled(3 + reworked.size, 0)
  ways[balances] = 0
  for index, movement in history {
    ends = ends_of(movement, reworked)

    // Once a batch has had its last rework, it no longer matters what's left in it.
    is_last =
      movement is :rework(rework) and not reworked_in(history[index + 1..]).has(rework.batch)
    balances = moved(balances, ends, weight_of(movement, balances))
    var next = Map<Holdings, Int>()
    for lot_in, in_batch in ways {
      for grams in choices(lot_in, movement, ends) {
        var after = moved(lot_in, ends, grams)
        if any place in 0..after.size { after[place] > balances[place] } { continue }
        if is_last and ends.from is some(place) { after[place] = 0 }
        total = in_batch + if movement is :draw(draw) and draw.batch == batch { grams } else { 0 }
        next[after] = min(total, next.get(after) else total)
      }
    }

    ways = next
  }

  ways.values().min() else panic("the books always allow some way")
}

fn weight_of(movement: Movement, held: Holdings) -> Int {
  match movement {
    :pour(pour) => pour.grams
    :draw(draw) => draw.grams
    :transfer(transfer) => transfer.grams
    :cleanout(cleanout) => held[place_of(cleanout.bin)]
    :rework(rework) => rework.grams
  }
}

// How many grams of the lot the movement may have carried.
fn choices(lot_in: Holdings, movement: Movement, ends: Ends) -> List<Int> {
  if movement is :pour(pour) {
    return [if pour.lot == "L" { pour.grams } else { 0 }]
  }

  from = ends.from else panic("only a pour comes from outside")
  List.filled_by(min(lot_in[from], weight_of(movement, lot_in)) + 1, grams => grams)
}

fn moved(take held: Holdings, ends: Ends, grams: Int) -> Holdings {
  if ends.from is some(place) { held[place] = max(held[place] - grams, 0) }
  if ends.to is some(place) { held[place] += grams }
  held
}
