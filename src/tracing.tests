import sim
import ./fixtures { cleanout, draw, pour, rework, transfer }
import ./mixings
import ./plant { Action, Bin, BusyDay, Few, Made, Plant }

// What's known of lot L in batch X.
fn batch_x(history: [Movement]) -> (Status, Int, Int) {
  batch = follow("L", history).batch("X")
  (batch.status(), batch.at_least, batch.at_most)
}

test "a draw from a bin that has only the lot is certainly affected" {
  expect batch_x([pour("L", "A", 100), draw("A", "X", 40)]) == (:certainly_affected, 40, 40)
}

test "a draw is certain only if the rest of the bin couldn't have filled it" {
  topped_up: List<Movement> = [pour("M", "A", 30), pour("L", "A", 100)]
  expect batch_x(topped_up + [draw("A", "X", 30)]) == (:possibly_affected, 0, 30)
  expect batch_x(topped_up + [draw("A", "X", 31)]) == (:certainly_affected, 1, 31)
}

test "a batch is certain if the other material couldn't have filled all of its draws together" {
  topped_up: List<Movement> = [pour("M", "A", 100), pour("L", "A", 100)]
  expect batch_x(topped_up + [draw("A", "X", 100), draw("A", "X", 100)])
    == (:certainly_affected, 100, 100)

  // Through a hopper that's filled twice before the draw, or between two draws.
  expect batch_x(
    topped_up + [transfer("A", "B", 100), transfer("A", "B", 100), draw("B", "X", 200)]
  ) == (:certainly_affected, 100, 100)
  scoop: List<Movement> = [transfer("A", "B", 60), draw("B", "X", 60)]
  expect batch_x(topped_up + scoop + scoop) == (:certainly_affected, 20, 100)

  // Through two bins.
  split: List<Movement> = [transfer("A", "B", 100), transfer("A", "C", 100)]
  expect batch_x(topped_up + split + [draw("B", "X", 100), draw("C", "X", 100)])
    == (:certainly_affected, 100, 100)
}

test "a draw before the pour is clear" {
  expect batch_x([pour("M", "A", 50), draw("A", "X", 20), pour("L", "A", 100)]) == (:clear, 0, 0)
}

test "a bin stays suspect at a balance of zero, until it's cleaned out" {
  emptied: List<Movement> = [pour("L", "A", 100), draw("A", "Y", 100)]
  refilled = [pour("M", "A", 500), draw("A", "X", 200)]
  expect batch_x(emptied + refilled) == (:possibly_affected, 0, 100)
  expect batch_x(emptied + [cleanout("B")] + refilled) == (:possibly_affected, 0, 100)
  expect batch_x(emptied + [cleanout("A")] + refilled) == (:clear, 0, 0)
}

test "a transfer carries the lot one way, and only after the lot has come" {
  (poured, drawn) = (pour("L", "A", 100), draw("B", "X", 50))
  expect batch_x([poured, transfer("A", "B", 10), cleanout("A"), drawn])
    == (:certainly_affected, 10, 10)
  expect batch_x([transfer("A", "B", 10), poured, drawn]) == (:clear, 0, 0)
  expect batch_x([poured, transfer("B", "A", 10), drawn]) == (:clear, 0, 0)
}

test "going round in circles doesn't multiply the lot" {
  lap: List<Movement> = [transfer("A", "B", 500), transfer("B", "A", 500)]
  history = [pour("L", "A", 10), pour("M", "A", 990)] + lap + lap + lap
  expect batch_x(history + [draw("A", "X", 400), draw("B", "X", 400)])
    == (:possibly_affected, 0, 10)
}

test "a rework carries the lot from its batch to its bin, through any number of generations" {
  var history: List<Movement> = [pour("L", "A", 100), draw("A", "G0", 80)]
  for number in 0..50 {
    history.extend([cleanout("A"), rework("G{number}", "A", 30), pour("M", "A", 50)])
    history.push(draw("A", "G{number + 1}", 80))
  }

  expect batch_x(history + [draw("A", "X", 50)]) == (:possibly_affected, 0, 30)
  expect batch_x(history + [cleanout("A"), draw("A", "X", 50)]) == (:clear, 0, 0)
}

test "reworking a batch doesn't multiply the lot, or take any from the batch's own limits" {
  made: List<Movement> = [pour("L", "A", 10), pour("M", "A", 90), draw("A", "Y", 100)]
  history = made + [rework("Y", "B", 50), rework("Y", "B", 50), draw("B", "X", 60)]
  expect batch_x(history) == (:possibly_affected, 0, 10)
  expect follow("L", history).batch("Y") == Portion { grams: 100, at_least: 10, at_most: 10 }
}

test "a batch is certain if other material couldn't have filled all of a batch's reworks together" {
  made: List<Movement> = [
    pour("L", "A", 20),
    pour("M", "B", 5),
    draw("A", "Y", 20),
    draw("B", "Y", 5),
  ]
  expect batch_x(made + [rework("Y", "C", 4), draw("C", "X", 4)]) == (:possibly_affected, 0, 4)
  expect batch_x(made + [rework("Y", "C", 4), rework("Y", "C", 4), draw("C", "X", 8)])
    == (:certainly_affected, 3, 8)

  // Through two bins.
  split: List<Movement> = [rework("Y", "A", 4), rework("Y", "B", 4)]
  expect batch_x(made + split + [draw("A", "X", 4), draw("B", "X", 4)])
    == (:certainly_affected, 3, 8)
}

test "a batch that began before the one that's reworked into it leaves every limit exact" {
  trace = follow("L", [
    pour("L", "C", 1),
    draw("C", "X", 1),
    pour("M", "A", 5),
    pour("L", "A", 15),
    draw("A", "Y", 10),
    draw("A", "Y", 10),
    rework("Y", "B", 20),
    draw("B", "X", 8),
    draw("B", "Z", 12),
  ])
  expect ["Y", "X", "Z"].map(code => trace.batch(code).at_least) == [15, 4, 7]
}

const draws_own = Effort { most_per_group: 0 }

// A silo feeds its hoppers by turns, for each draw of 1,000 g. It and any one of them only ever
// have 900 g of other material for each draw of a batch, and could hold that back for any batch.
fn run_of(batches: Int, draws: Int, hoppers: Int = 1) -> List<Movement> {
  var history: List<Movement> = [
    pour("M", "A", 700 * draws),
    pour("L", "A", 1000 * draws * batches),
  ]
  for number in 0..hoppers {
    history.extend([pour("M", "H{number}", 200 * draws), pour("L", "H{number}", 3000 * draws)])
  }

  for number in 0..batches * draws {
    hopper = "H{number / draws % hoppers}"
    history.extend([transfer("A", hopper, 1000), draw(hopper, "B{number / draws}", 1000)])
  }

  history
}

test "a batch of many draws takes little effort for each" {
  history = run_of(batches: 4, draws: 1000)
  limits = lower_limits(follow_upper_limits("L", history), history, draws_own)
  expect limits.values() == List.filled(4, LowerLimit { grams: 100_000, is_cut_short: false })
}

test "a long run takes little effort for each batch" {
  history = run_of(batches: 1000, draws: 4, hoppers: each(1, 3))
  limits = lower_limits(follow_upper_limits("L", history), history, draws_own)
  expect limits.values() == List.filled(1000, LowerLimit { grams: 400, is_cut_short: false })
}

test "when a long run uses up the search's effort, its limits stay safe and others stay exact" {
  // All of the batches are begun before any is finished, so each search goes back to the start.
  var history: List<Movement> = [
    pour("M", "A", 700),
    pour("L", "A", 300_000),
    pour("M", "B", 200),
    pour("L", "B", 3000),
  ]
  for number in 0..600 {
    history.extend([transfer("A", "B", 500), draw("B", "B{number % 300}", 500)])
  }

  history.extend([pour("M", "C", 10), pour("L", "C", 10), draw("C", "X", 10), draw("C", "X", 10)])
  trace = follow("L", history)
  for number in 0..300 { expect trace.batch("B{number}").at_least == 100 }

  hurried = lower_limits(trace, history, Effort { most_per_group: 10_000 })
  expect ["B0", "B299", "X"].map(code => hurried[code].grams) == [100, 0, 10]
  for number in 0..300 {
    limit = hurried["B{number}"]
    expect (limit.grams, limit.is_cut_short) is (0, true) | (100, false)
  }
}

// The same movement, in bins and batches of other names.
fn elsewhere(movement: Movement) -> Movement {
  match movement {
    :pour(Pour { lot, bin, grams }) => pour(lot, "{bin}-2", grams)
    :draw(Draw { bin, batch, grams }) => draw("{bin}-2", "{batch}-2", grams)
    :transfer(moved) => transfer("{moved.from}-2", "{moved.to}-2", moved.grams)
    :cleanout(cleaned) => cleanout("{cleaned.bin}-2")
    :rework(Rework { batch, bin, grams }) => rework("{batch}-2", "{bin}-2", grams)
  }
}

// Each bin starts with some of the lot and some of another, so that most draws could take either.
fn mixed_plant(stock: [(Few, Few); 3], actions: [Action]) -> Plant {
  var plant = Plant()
  for bin in Bin.all {
    plant.apply(:add(false, bin, stock[Int(bin)].0))
    plant.apply(:add(true, bin, stock[Int(bin)].1))
  }

  for action in actions { plant.apply(action) }

  plant
}

// Each is little enough that a busy day can use it up.
const efforts: List<Effort> = [
  Effort { per_draw: 0, most_per_group: 1 },
  Effort { per_draw: 2, most_per_group: 0 },
  Effort { per_draw: 1, most_per_group: 10 },
  Effort { per_draw: 0, per_group: 5, per_step: 1 },
]

test "movements in bins that aren't linked change no lower limit, however little effort there is" (
  stock: [(Few, Few); 3],
  days: [BusyDay; 2],
) {
  ours = mixed_plant(stock, days[0]).history
  var both = copy ours, place = 0
  for movement in mixed_plant(stock, days[1]).history {
    place = min(place + Sim.below(3), both.size)
    both.insert(place, elsewhere(movement))
    place += 1
  }

  for effort in efforts {
    [alone, together] = [ours, both].map(history => {
      lower_limits(follow_upper_limits("L", history), history, effort)
    }) else panic("there are two")

    for batch, limit in alone { expect together.get(batch) == limit }
  }
}

// ## Without one movement

// The positions of the movements that could have carried lot L.
fn carriers(history: [Movement]) -> List<Int> {
  var found = List<Int>()
  for position in 0..history.size {
    if could_carry(Set.of(["L"]), history, position) { found.push(position) }
  }

  found
}

test "each movement on a path could have carried the lot, even if it leads to no batch" {
  expect carriers([
    pour("L", "A", 100),
    pour("M", "A", 100),
    transfer("A", "B", 50),
    draw("B", "X", 50),
    draw("C", "X", 50),
    cleanout("B"),
    rework("X", "B", 10),
    draw("B", "Y", 10),
    rework("X", "C", 10),
    transfer("A", "C", 10),
  ]) == [0, 2, 3, 6, 7, 8, 9]
}

test "a movement could have carried the lot, even if it finds a limit at its most" {
  expect carriers([pour("L", "A", 60), draw("A", "X", 60), draw("A", "X", 60)]) == [0, 1, 2]
}

test "without a movement that couldn't have carried a lot, following it again lowers no limit" (
  actions: BusyDay,
) {
  var plant = Plant()
  for action in actions { plant.apply(action) }

  history = plant.history
  withdrawals: List<List<Code>> = [[], ["L"], ["M", "Q"], ["L", "M"]]
  for position in 0..history.size {
    rest = history[..position] + history[position + 1..]
    for lots in withdrawals {
      expect could_carry(Set.of(lots), history, position) or lots.all(lot => {
        (with_it, without_it) = (follow(lot, history), follow(lot, rest))
        Bin.all.all(bin => without_it.bin(bin.code()).at_most >= with_it.bin(bin.code()).at_most)
          and plant.batch_codes()
            .all(code => without_it.batch(code).at_most >= with_it.batch(code).at_most)
      })
    }
  }
}

// ## Against a plant where every gram is known

test "what a batch really has is within its limits" (actions: List<Action>) {
  var plant = Plant()
  for action in actions {
    plant.apply(action)
    trace = follow("L", plant.history)
    for code in plant.batch_codes() {
      batch = trace.batch(code)
      expect batch.at_least <= plant.lot_in_batch(code) <= batch.at_most <= batch.grams
      expect batch.grams == plant.weight_of(code)
    }
  }
}

// ## Against every way of mixing

test "a batch's lower limit is the least that any way of mixing leaves in it" (
  stock: [(Few, Few); 3],
  actions: BusyDay,
) {
  plant = mixed_plant(stock, actions)
  trace = follow("L", plant.history)
  for code in plant.batch_codes() {
    least = mixings.least_in(code, plant.history)
    expect trace.batch(code).at_least == least and not trace.batch(code).is_cut_short
    expect (trace.batch(code).status() == :certainly_affected) == (least > 0)
  }
}

test "however little effort there is, a lower limit is the highest or is marked as cut short" (
  stock: [(Few, Few); 3],
  actions: BusyDay,
) {
  history = mixed_plant(stock, actions).history
  trace = follow_upper_limits("L", history)
  hurried = efforts.map(effort => lower_limits(trace, history, effort))
  for code in hurried[0].keys() {
    least = mixings.least_in(code, history)
    for limits in hurried {
      limit = limits[code]
      expect limit.grams == least or (limit.is_cut_short and 0 <= limit.grams < least)
    }
  }
}
