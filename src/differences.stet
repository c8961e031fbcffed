// What a comparison has to say. It's for claims alone.
part of what_if

// It has each batch and each customer that differs, and only those.
spec fn Comparison.compares(
  self,
  recorded: Trace,
  cleaned: Trace,
  batches: [Batch],
  shipments: [Shipment],
) -> Bool {
  @as_recorded.count(batches, recorded)
    and @with_cleanout.count(batches, cleaned)
    and lists_batches(@batches, recorded, cleaned, batches)
    and lists_customers(@customers, recorded, cleaned, shipments)
}

spec fn lists_batches(
  changes: [BatchChange],
  recorded: Trace,
  cleaned: Trace,
  batches: [Batch],
) -> Bool {
  changes.map(change => change.batch)
      == batches
        .filter(batch => recorded.batch(batch.code) != cleaned.batch(batch.code))
        .map(batch => batch.code)
    and every change in changes {
      change.as_recorded.shows(recorded.batch(change.batch))
        and change.with_cleanout.shows(cleaned.batch(change.batch))
    }
}

spec fn lists_customers(
  changes: [CustomerChange],
  recorded: Trace,
  cleaned: Trace,
  shipments: [Shipment],
) -> Bool {
  (every change in changes {
    sent = shipments.filter(shipment => shipment.customer == change.customer)
    change.as_recorded.are_for(sent, recorded)
      and change.with_cleanout.are_for(sent, cleaned)
      and change.as_recorded != change.with_cleanout
  })
    and every one in shipments {
      sent = shipments.filter(shipment => shipment.customer == one.customer)
      (any change in changes { change.customer == one.customer })
        or report.has_same_quantities(sent, recorded, cleaned)
    }
}
