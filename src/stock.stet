// Where each batch's product is now.
part of report

pub data Stock is Json { shipped_grams: Int, reworked_grams: Int, on_hand_grams: Int }

// The grams that have left each batch.
pub type Outgoings { shipped: Map<Code, Int>, reworked: Map<Code, Int> }

pub fn Outgoings.of(history: [Movement], shipments: [Shipment]) -> Outgoings {
  claim result.add_up(history, shipments)

  var shipped = Map<Code, Int>(), reworked = Map<Code, Int>()
  for done, shipment in shipments {
    invariant every batch: Code {
      (shipped.get(batch) else 0) == grams_of(batch, shipments[..done])
    }

    shipped.get_or_insert(shipment.batch, 0) += shipment.grams
  }

  for done, movement in history {
    invariant every batch: Code {
      (reworked.get(batch) else 0) == reworked_from(batch, history[..done])
    }

    if movement is :rework(rework) { reworked.get_or_insert(rework.batch, 0) += rework.grams }
  }

  Outgoings { shipped, reworked }
}

fn Outgoings.stock_of(self, batch: Code, grams: Int) -> Stock {
  (shipped_grams, reworked_grams) = (@shipped.get(batch) else 0, @reworked.get(batch) else 0)
  Stock { shipped_grams, reworked_grams, on_hand_grams: grams - shipped_grams - reworked_grams }
}

// The stock of all the batches that aren't clear.
pub fn affected_stock(trace: Trace, batches: [Batch], outgoings: Outgoings) -> Stock {
  stocks = batches
    .filter(batch => trace.batch(batch.code).status() != :clear)
    .map(batch => outgoings.stock_of(batch.code, trace.batch(batch.code).grams))
  Stock {
    shipped_grams: stocks.sum(stock => stock.shipped_grams),
    reworked_grams: stocks.sum(stock => stock.reworked_grams),
    on_hand_grams: stocks.sum(stock => stock.on_hand_grams),
  }
}

// ## For claims

spec fn reworked_from(batch: Code, history: [Movement]) -> Int {
  history.sum(movement => tracing.grams_reworked(batch, movement))
}

spec fn Outgoings.add_up(self, history: [Movement], shipments: [Shipment]) -> Bool {
  every batch: Code {
    (@shipped.get(batch) else 0) == grams_of(batch, shipments)
      and (@reworked.get(batch) else 0) == reworked_from(batch, history)
  }
}
