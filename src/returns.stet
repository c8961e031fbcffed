// What the customer list has to say. It's for claims alone.
part of report

// What a customer was sent of batches that aren't clear.
spec fn to_return(trace: Trace, shipments: [Shipment], customer: Code) -> [Shipment] {
  shipments
    .filter(shipment => trace.batch(shipment.batch).status() != :clear)
    .filter(shipment => shipment.customer == customer)
}

spec fn MarkedShipment.shows(self, shipment: Shipment, trace: Trace) -> Bool {
  (@id, @note, @shipped_on) == (shipment.id, shipment.note, shipment.shipped_on)
    and (@batch, @grams) == (shipment.batch, shipment.grams)
    and @batch_status == trace.batch(shipment.batch).status()
    and @at_most_grams == min(shipment.grams, trace.batch(shipment.batch).at_most)
}

spec fn Quantities.are_for(self, sent: [Shipment], trace: Trace) -> Bool {
  @certainly_affected_grams == grams_marked(:certainly_affected, sent, trace)
    and @possibly_affected_grams == grams_marked(:possibly_affected, sent, trace)
    and @at_most_grams == min(trace.poured, sum_of_limits(batches_in(sent), sent, trace))
}

spec fn grams_marked(status: Status, sent: [Shipment], trace: Trace) -> Int {
  sent.sum(shipment => if trace.batch(shipment.batch).status() == status {
    shipment.grams
  } else {
    0
  })
}

// From each batch, no more of the lot than it may have, or than was sent of it.
spec fn sum_of_limits(batches: [Code], sent: [Shipment], trace: Trace) -> Int {
  batches.sum(batch => min(trace.batch(batch).at_most, grams_of(batch, sent)))
}

spec fn grams_of(batch: Code, sent: [Shipment]) -> Int {
  sent.sum(shipment => if shipment.batch == batch { shipment.grams } else { 0 })
}

// Each of their batches, once.
spec fn batches_in(sent: [Shipment]) -> [Code] {
  last = sent.last() else return []
  earlier = batches_in(sent[..sent.size - 1])
  if earlier.has(last.batch) { earlier } else { earlier + [last.batch] }
}
