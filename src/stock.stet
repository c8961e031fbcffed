// Where each batch's product is now.
part of report

pub data Stock is Json { shipped_grams: Int, reworked_grams: Int, on_hand_grams: Int }

// The grams that have left each batch.
pub type Outgoings { shipped: Map<Code, Int>, reworked: Map<Code, Int> }

pub fn Outgoings.of(history: [Movement], shipments: [Shipment]) -> Outgoings {
  claim result.add_up(history, shipments)

  var shipped = Map<Code, Int>(), reworked = Map<Code, Int>()
  for done, shipment in shipments {
    invariant every batch: Code {
      (shipped.get(batch) else 0) == grams_of(batch, shipments[..done])
    }

    shipped.get_or_insert(shipment.batch, 0) += shipment.grams
  }

  for done, movement in history {
    invariant every batch: Code {
      (reworked.get(batch) else 0) == reworked_from(batch, history[..done])
    }

    if movement is :rework(rework) { reworked.get_or_insert(rework.batch, 0) += rework.grams }
  }

  Outgoings { shipped, reworked }
}

fn Outgoings.stock_of(self, batch: Code, grams: Int) -> Stock {
  (shipped_grams, reworked_grams) = (@shipped.get(batch) else 0, @reworked.get(batch) else 0)
  Stock { shipped_grams, reworked_grams, on_hand_grams: grams - shipped_grams - reworked_grams }
}

// The stock of all the batches that aren't clear.
pub fn affected_stock(trace: Trace, batches: [Batch], outgoings: Outgoings) -> Stock {
  claim every history: List<Movement> {
    every shipments: List<Shipment> {
      if outgoings.add_up(history, shipments) {
        result.is_of_recall(trace, batches, history, shipments)
      }
    }
  }

  // Every gram of the recall is accounted for.
  claim every counted: Totals {
    if counted.count(batches, trace) {
      result.grams() == counted.certainly_affected.grams + counted.possibly_affected.grams
    }
  }

  var sum = Stock { shipped_grams: 0, reworked_grams: 0, on_hand_grams: 0 }
  for done, batch in batches {
    invariant every history: List<Movement> {
      every shipments: List<Shipment> {
        if outgoings.add_up(history, shipments) {
          sum.is_of_recall(trace, batches[..done], history, shipments)
        }
      }
    }

    invariant sum.grams()
      == weight_marked(:certainly_affected, batches[..done], trace)
        + weight_marked(:possibly_affected, batches[..done], trace)

    portion = trace.batch(batch.code)
    if portion.status() == :clear { continue }
    stock = outgoings.stock_of(batch.code, portion.grams)
    sum.shipped_grams += stock.shipped_grams
    sum.reworked_grams += stock.reworked_grams
    sum.on_hand_grams += stock.on_hand_grams
  }

  sum
}

// ## For claims

spec fn reworked_from(batch: Code, history: [Movement]) -> Int {
  history.sum(movement => tracing.grams_reworked(batch, movement))
}

spec fn Outgoings.add_up(self, history: [Movement], shipments: [Shipment]) -> Bool {
  every batch: Code {
    (@shipped.get(batch) else 0) == grams_of(batch, shipments)
      and (@reworked.get(batch) else 0) == reworked_from(batch, history)
  }
}

pub spec fn Stock.grams(self) -> Int { @shipped_grams + @reworked_grams + @on_hand_grams }

pub spec fn Stock.is_of(self, batch: Code, history: [Movement], shipments: [Shipment]) -> Bool {
  @shipped_grams == grams_of(batch, shipments)
    and @reworked_grams == reworked_from(batch, history)
    and @grams() == history.sum(movement => tracing.grams_drawn(batch, movement))
}

pub spec fn Stock.is_of_recall(
  self,
  trace: Trace,
  batches: [Batch],
  history: [Movement],
  shipments: [Shipment],
) -> Bool {
  affected = batches.filter(batch => trace.batch(batch.code).status() != :clear)
  @shipped_grams == affected.sum(batch => grams_of(batch.code, shipments))
    and @reworked_grams == affected.sum(batch => reworked_from(batch.code, history))
}
