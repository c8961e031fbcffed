// Tries every way that bins A, B and C could have mixed, down to the gram, if the books are right.
import ./movement { Movement }
import ./terms { Code }

// The grams in each bin.
type Bins = [Int; 3]

fn place_of(bin: Code) -> Int { Int(bin[0] - 'A') }

// The least of lot L that any of those ways leaves in the batch.
pub fn least_in(batch: Code, history: [Movement]) -> Int {
  // For each way that the lot may lie in the bins, the least that the batch could have by then.
  var ways = Map<Bins, Int>(), balances: Bins = [0, 0, 0]
  ways[[0, 0, 0]] = 0
  for movement in history {
    balances = moved(balances, movement, weight_of(movement))
    var next = Map<Bins, Int>()
    for lot_in, in_batch in ways {
      for grams in choices(lot_in, movement) {
        after = moved(lot_in, movement, grams)
        if [0, 1, 2].any(place => after[place] > balances[place]) { continue }
        total = in_batch + if movement is :draw(draw) and draw.batch == batch { grams } else { 0 }
        next[after] = min(total, next.get(after) else total)
      }
    }

    ways = next
  }

  ways.values().min() else panic("the books always allow some way")
}

fn weight_of(movement: Movement) -> Int {
  match movement {
    :pour(pour) => pour.grams
    :draw(draw) => draw.grams
    :transfer(transfer) => transfer.grams
    :cleanout(_) => 0
    :rework(rework) => rework.grams
  }
}

// How many grams of the lot the movement may have carried.
fn choices(lot_in: Bins, movement: Movement) -> List<Int> {
  from = match movement {
    :pour(pour) => return [if pour.lot == "L" { pour.grams } else { 0 }]
    :cleanout(_) => return [0]
    :rework(_) => panic("this doesn't follow a rework yet")
    :draw(draw) => draw.bin
    :transfer(transfer) => transfer.from
  }

  List.filled_by(min(lot_in[place_of(from)], weight_of(movement)) + 1, grams => grams)
}

fn moved(take bins: Bins, movement: Movement, grams: Int) -> Bins {
  match movement {
    :pour(pour) => bins[place_of(pour.bin)] += grams
    :draw(draw) => bins[place_of(draw.bin)] -= grams
    :transfer(transfer) => {
      bins[place_of(transfer.from)] -= grams
      bins[place_of(transfer.to)] += grams
    }
    :cleanout(cleanout) => bins[place_of(cleanout.bin)] = 0
    :rework(rework) => bins[place_of(rework.bin)] += grams
  }

  [max(bins[0], 0), max(bins[1], 0), max(bins[2], 0)]
}
