import ./fixtures { cleanout, draw, pour, rework, shipment, transfer }
import ./plant { Action, Bin, BusyDay, Buyer, Made, Plant }

// Each draw has a batch of its own.
fn history_of(actions: [Action]) -> List<Movement> {
  var history = List<Movement>()
  for index, action in actions {
    match action {
      :add(is_suspect, bin, grams) =>
        history.push(pour(if is_suspect { "L" } else { "M" }, bin.code(), grams))
      :fill(bin, _, grams) => history.push(draw(bin.code(), "X{index}", grams))
      :move(from, to, grams) => if from != to {
        history.push(transfer(from.code(), to.code(), grams))
      }
      :clean(bin) => history.push(cleanout(bin.code()))
      :ship(_, _, _) => {}
      :tip(pick, bin, grams) => {
        draws = history.filter_map(movement => if movement is :draw(one) { one } else { none })
        if draws.is_empty() { continue }
        history.push(rework(draws[Int(pick) % draws.size].batch, bin.code(), grams))
      }
    }
  }

  history
}

test "an extra cleanout never widens the recall, wherever it goes" (
  actions: List<Action>,
  bin: Bin,
) {
  history = history_of(actions)
  batches = List.filled_by(actions.size, index => Batch { code: "X{index}", product: "Rub" })
  for position in 0..=history.size {
    compared = compare("L", history, batches, [], ExtraCleanout { bin: bin.code(), position })
    expect compared.with_cleanout.clear.grams >= compared.as_recorded.clear.grams
    for change in compared.batches {
      expect change.with_cleanout.at_most_grams <= change.as_recorded.at_most_grams
      expect change.with_cleanout.grams == change.as_recorded.grams
    }
  }
}

// What a customer's line in the recall would say. It's all zeros if they aren't listed.
fn listed_for(buyer: Buyer, history: [Movement], shipments: [Shipment]) -> Quantities {
  listed = report.affected_customers(tracing.follow("L", history), shipments)
  listed.first_where(entry => entry.customer == buyer.code())?.quantities.value
    else Quantities { certainly_affected_grams: 0, possibly_affected_grams: 0, at_most_grams: 0 }
}

fn to_return(told: Quantities) -> Int {
  told.certainly_affected_grams + told.possibly_affected_grams
}

test "an extra cleanout never gives a customer more to return, and shows each change" (
  actions: BusyDay,
  bin: Bin,
) {
  var plant = Plant()
  for action in actions { plant.apply(action) }

  (history, shipments) = (plant.history, plant.shipments)
  batches = plant.batch_codes().map(code => Batch { code, product: "Rub" })
  for position in 0..=history.size {
    compared =
      compare("L", history, batches, shipments, ExtraCleanout { bin: bin.code(), position })
    cleaned = history[..position] + [cleanout(bin.code())] + history[position..]
    for buyer in Buyer.all {
      (was, now) = (listed_for(buyer, history, shipments), listed_for(buyer, cleaned, shipments))
      expect now.at_most_grams <= was.at_most_grams and to_return(now) <= to_return(was)

      shown = compared.customers.filter(change => change.customer == buyer.code())
      expect shown.map(change => (change.as_recorded, change.with_cleanout))
        == if now == was { [] } else { [(was, now)] }
    }
  }
}

test "a cleanout before the lot is poured can make a batch certain, and recalls no more of it" {
  history: List<Movement> = [pour("M", "A", 100), pour("L", "A", 100), draw("A", "X", 50)]
  batches = [Batch { code: "X", product: "Rub" }]
  extra = ExtraCleanout { bin: "A", position: 1 }
  [change] = compare("L", history, batches, [shipment("DELI", "X", 20)], extra).customers else {
    panic("the deli's line differs")
  }

  expect change.as_recorded.possibly_affected_grams == 20
  expect change.with_cleanout
    == Quantities { certainly_affected_grams: 20, possibly_affected_grams: 0, at_most_grams: 20 }
}
