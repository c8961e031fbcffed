// What the customer list has to say. It's for claims alone.
part of report

// What a customer was sent of batches that aren't clear.
spec fn to_return(trace: Trace, shipments: [Shipment], customer: Code) -> [Shipment] {
  shipments
    .filter(shipment => trace.batch(shipment.batch).status() != :clear)
    .filter(shipment => shipment.customer == customer)
}

spec fn MarkedShipment.shows(self, shipment: Shipment, trace: Trace) -> Bool {
  (@id, @note, @shipped_on) == (shipment.id, shipment.note, shipment.shipped_on)
    and (@batch, @grams) == (shipment.batch, shipment.grams)
    and @batch_status == trace.batch(shipment.batch).status()
    and @at_most_grams == min(shipment.grams, trace.batch(shipment.batch).at_most)
}

pub spec fn Quantities.are_for(self, sent: [Shipment], trace: Trace) -> Bool {
  @certainly_affected_grams == grams_marked(:certainly_affected, sent, trace)
    and @possibly_affected_grams == grams_marked(:possibly_affected, sent, trace)
    and @at_most_grams == min(trace.poured, sum_of_limits(batches_in(sent), sent, trace))
}

pub spec fn has_same_quantities(sent: [Shipment], one: Trace, other: Trace) -> Bool {
  grams_marked(:certainly_affected, sent, one) == grams_marked(:certainly_affected, sent, other)
    and grams_marked(:possibly_affected, sent, one) == grams_marked(:possibly_affected, sent, other)
    and min(one.poured, sum_of_limits(batches_in(sent), sent, one))
      == min(other.poured, sum_of_limits(batches_in(sent), sent, other))
}

// No more product to return, and no higher limit.
pub spec fn Quantities.are_within(self, other: Quantities) -> Bool {
  @at_most_grams <= other.at_most_grams
    and @certainly_affected_grams + @possibly_affected_grams
      <= other.certainly_affected_grams + other.possibly_affected_grams
}

spec fn grams_marked(status: Status, sent: [Shipment], trace: Trace) -> Int {
  sent.sum(shipment => if trace.batch(shipment.batch).status() == status {
    shipment.grams
  } else {
    0
  })
}

// From each batch, no more of the lot than it may have, or than was sent of it.
spec fn sum_of_limits(batches: [Code], sent: [Shipment], trace: Trace) -> Int {
  batches.sum(batch => min(trace.batch(batch).at_most, grams_of(batch, sent)))
}

spec fn grams_of(batch: Code, sent: [Shipment]) -> Int {
  sent.sum(shipment => if shipment.batch == batch { shipment.grams } else { 0 })
}

// Each of their batches, once.
spec fn batches_in(sent: [Shipment]) -> [Code] {
  last = sent.last() else return []
  earlier = batches_in(sent[..sent.size - 1])
  if earlier.has(last.batch) { earlier } else { earlier + [last.batch] }
}

// ## What customers really have

// The grams of the lot that really went into each shipment, by its id.
pub spec data Packing { grams_by_id: Map<Int, Int> }

spec fn Packing.in_shipment(self, id: Int) -> Int { @grams_by_id.get(id) else 0 }

spec fn Packing.in_all(self, sent: [Shipment]) -> Int {
  sent.sum(shipment => @in_shipment(shipment.id))
}

spec fn Packing.from_batch(self, batch: Code, sent: [Shipment]) -> Int {
  sent.sum(shipment => if shipment.batch == batch { @in_shipment(shipment.id) } else { 0 })
}

// No shipment has more of the lot than it weighs, and a batch's have no more than its reworks left.
spec fn Packing.fits(self, real: Reality, shipments: [Shipment]) -> Bool {
  every shipment in shipments {
    0 <= @in_shipment(shipment.id) <= shipment.grams
      and @from_batch(shipment.batch, shipments)
        <= real.left_in_batch(real.history.size, shipment.batch)
  }
}

// What the claims on `follow` say of its trace.
spec fn bounds(trace: Trace, real: Reality) -> Bool {
  real.explains(real.lot, real.history)
    and trace.poured == real.history.sum(movement => tracing.grams_poured(real.lot, movement))
    and every batch: Code {
      real.in_batch(real.history.size, batch) <= trace.batch(batch).at_most
    }
}

// Each shipment and each customer is within their limit, and whoever isn't listed has none.
spec fn Packing.is_within(self, customers: [AffectedCustomer], shipments: [Shipment]) -> Bool {
  (every listed in customers {
    @in_all(shipments.filter(shipment => shipment.customer == listed.customer))
        <= listed.quantities.value.at_most_grams
      and every marked in listed.shipments { @in_shipment(marked.id) <= marked.at_most_grams }
  })
    and every shipment in shipments {
      @in_shipment(shipment.id) == 0
        or any listed in customers { listed.customer == shipment.customer }
    }
}

// However the bins mixed and the batches were packed, nobody has more of the lot than they're told.
pub proof fn nobody_has_more_than_their_limit(
  lot: Code,
  history: [Movement],
  shipments: [Shipment],
  real: Reality,
  packing: Packing,
) {
  require real.explains(lot, history), packing.fits(real, shipments)

  claim if tracing.follow(lot, history) returns trace {
    packing.is_within(affected_customers(trace, shipments), shipments)
  }
}
