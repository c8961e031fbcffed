// The lemmas behind the claims on customers' limits and on an extra cleanout.
part of report

// ## A customer's limit is high enough

proof fn batches_are_complete(sent: [Shipment]) {
  claim tracing.has_no_repeat(batches_in(sent))
  claim every shipment in sent { batches_in(sent).has(shipment.batch) }
  claim every batch in batches_in(sent) {
    any shipment in sent { shipment.batch == batch }
  }

  if sent.size > 0 { batches_are_complete(sent[..sent.size - 1]) }
}

proof fn adds_up_by_batch(packing: Packing, sent: [Shipment], batches: [Code]) {
  require tracing.has_no_repeat(batches), every shipment in sent { batches.has(shipment.batch) }
  claim packing.in_all(sent) == batches.sum(batch => packing.from_batch(batch, sent))

  if sent.size > 0 { adds_up_by_batch(packing, sent[..sent.size - 1], batches) }
}

proof fn shipments_are_under(real: Reality, packing: Packing, trace: Trace, shipments: [Shipment]) {
  require bounds(trace, real), packing.fits(real, shipments)

  claim every shipment in shipments {
    packing.in_shipment(shipment.id) <= trace.batch(shipment.batch).at_most
  }
}

proof fn some_still_fit(
  real: Reality,
  packing: Packing,
  trace: Trace,
  shipments: [Shipment],
  customer: Code,
) {
  require packing.fits(real, shipments)

  spec owed = to_return(trace, shipments, customer)
  claim packing.fits(real, owed)

  prove every batch: Code {
    packing.from_batch(batch, owed) <= packing.from_batch(batch, shipments)
  }
}

// Batch by batch, the shipments have no more than the batch had, and the batches share one lot.
proof fn all_are_under(real: Reality, packing: Packing, trace: Trace, sent: [Shipment]) {
  require bounds(trace, real), packing.fits(real, sent)
  claim packing.in_all(sent) <= min(trace.poured, sum_of_limits(batches_in(sent), sent, trace))

  spec batches = batches_in(sent)
  batches_are_complete(sent)
  adds_up_by_batch(packing, sent, batches)
  tracing.batches_share_the_lot(real.lot, real.history, real, batches)
  prove every batch in batches {
    packing.from_batch(batch, sent) <= real.left_in_batch(real.history.size, batch)
  }

  prove every batch in batches {
    packing.from_batch(batch, sent) <= trace.batch(batch).at_most
  }

  prove every batch in batches { packing.from_batch(batch, sent) <= grams_of(batch, sent) }
}

proof fn customers_are_under(real: Reality, packing: Packing, trace: Trace, shipments: [Shipment]) {
  require bounds(trace, real), packing.fits(real, shipments)

  claim every customer: Code {
    owed = to_return(trace, shipments, customer)
    packing.in_all(shipments.filter(shipment => shipment.customer == customer))
      <= min(trace.poured, sum_of_limits(batches_in(owed), owed, trace))
  } by {
    shipments_are_under(real, packing, trace, shipments)
    some_still_fit(real, packing, trace, shipments, customer)
    all_are_under(real, packing, trace, to_return(trace, shipments, customer))
  }
}

// ## If no batch's limit rises, no customer's does

proof fn no_more_to_return(narrow: Trace, wide: Trace, sent: [Shipment]) {
  require narrow.is_within(wide)

  claim grams_marked(:certainly_affected, sent, narrow)
      + grams_marked(:possibly_affected, sent, narrow)
    <= grams_marked(:certainly_affected, sent, wide) + grams_marked(:possibly_affected, sent, wide)

  if sent.size > 0 { no_more_to_return(narrow, wide, sent[..sent.size - 1]) }
}

pub proof fn limits_carry_over(narrow: Trace, wide: Trace) {
  claim every sent: List<Shipment> {
    every less: Quantities {
      every more: Quantities {
        if narrow.is_within(wide) and less.are_for(sent, narrow) and more.are_for(sent, wide) {
          less.are_within(more)
        }
      }
    }
  } by {
    no_more_to_return(narrow, wide, sent)
  }
}

pub proof fn clear_stays_clear(narrow: Trace, wide: Trace, batches: [Batch]) {
  require narrow.is_within(wide)

  claim every more: Total {
    every fewer: Total {
      if more.counts(:clear, batches, narrow) and fewer.counts(:clear, batches, wide) {
        more.batches >= fewer.batches and more.grams >= fewer.grams
      }
    }
  }
}
