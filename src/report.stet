// What a trace means for the finished batches.
part returns, stock, proofs/report

import format { Flat }
import json { Json }
import sql { Row }
import time { Date }
import ./movement { Movement }
import ./terms { Code, Grams }
import ./tracing { Portion, Reality, Status, Trace }

// Some finished product, and how many of its grams may be from the lot. `search_cut_short` is true
// or left out.
pub data Finding is Json {
  status: Status,
  grams: Int,
  at_least_grams: Int,
  at_most_grams: Int,
  search_cut_short: Bool?,
}

pub fn Finding.of(portion: Portion) -> Finding {
  Finding {
    status: portion.status(),
    grams: portion.grams,
    at_least_grams: portion.at_least,
    at_most_grams: portion.at_most,
    search_cut_short: if portion.is_cut_short { true } else { none },
  }
}

pub spec fn Finding.shows(self, portion: Portion) -> Bool {
  (@status, @grams) == (portion.status(), portion.grams)
    and (@at_least_grams, @at_most_grams) == (portion.at_least, portion.at_most)
    and if portion.is_cut_short { @search_cut_short == true } else { @search_cut_short is none }
}

// ## Batches

pub data Batch is Row { code: Code, product: Text }

pub data MarkedBatch is Json {
  batch: Code,
  product: Text,
  finding: Flat<Finding>,
  stock: Flat<Stock>,
}

// A batch with no draws is left out. Its records may be still to come, so it isn't called clear.
pub fn mark_batches(trace: Trace, batches: [Batch], outgoings: Outgoings) -> List<MarkedBatch> {
  claim every marked in result { marked.finding.value.shows(trace.batch(marked.batch)) }
  claim every batch in batches {
    if trace.batch(batch.code).grams > 0 {
      any marked in result { marked.batch == batch.code }
    }
  }

  claim result.map(marked => marked.batch)
    == batches.map(batch => batch.code).filter(code => trace.batch(code).grams > 0)

  batches.filter(batch => trace.batch(batch.code).grams > 0).map(batch => MarkedBatch {
    batch: batch.code,
    product: batch.product,
    finding: Flat(Finding.of(trace.batch(batch.code))),
    stock: Flat(outgoings.stock_of(batch.code, trace.batch(batch.code).grams)),
  })
}

// ## Totals

pub data Total is Json { batches: Int, grams: Int }
pub data Totals is Json { certainly_affected: Total, possibly_affected: Total, clear: Total }

pub fn totals(trace: Trace, batches: [Batch]) -> Totals {
  claim result.count(batches, trace)

  Totals {
    certainly_affected: total(trace, batches, :certainly_affected),
    possibly_affected: total(trace, batches, :possibly_affected),
    clear: total(trace, batches, :clear),
  }
}

pub spec fn Totals.count(self, batches: [Batch], trace: Trace) -> Bool {
  @certainly_affected.counts(:certainly_affected, batches, trace)
    and @possibly_affected.counts(:possibly_affected, batches, trace)
    and @clear.counts(:clear, batches, trace)
}

spec fn Total.counts(self, status: Status, batches: [Batch], trace: Trace) -> Bool {
  @batches == batches.count(batch => is_counted(trace.batch(batch.code), status))
    and @grams == weight_marked(status, batches, trace)
}

spec fn weight_marked(status: Status, batches: [Batch], trace: Trace) -> Int {
  batches.sum(batch => {
    portion = trace.batch(batch.code)
    if is_counted(portion, status) { portion.grams } else { 0 }
  })
}

spec fn is_counted(portion: Portion, status: Status) -> Bool {
  portion.grams > 0 and portion.status() == status
}

fn total(trace: Trace, batches: [Batch], status: Status) -> Total {
  claim result.counts(status, batches, trace)

  portions = batches
    .map(batch => trace.batch(batch.code))
    .filter(portion => portion.grams > 0 and portion.status() == status)
  Total { batches: portions.size, grams: portions.sum(portion => portion.grams) }
}

pub fn count_cut_short(trace: Trace, batches: [Batch]) -> Int {
  batches.count(batch => trace.batch(batch.code).is_cut_short)
}

// ## Bins

pub data SuspectBin is Json { bin: Code, balance_grams: Int, at_most_grams: Int }

// The bins that need a cleanout, in order of their codes.
pub fn suspect_bins(trace: Trace) -> List<SuspectBin> {
  claim every bin: Code {
    (any listed in result { listed.bin == bin }) == (trace.bin(bin).status() != :clear)
  }

  claim tracing.has_no_repeat(result.map(listed => listed.bin))
  claim every listed in result {
    listed.balance_grams == trace.bin(listed.bin).grams
      and listed.at_most_grams == trace.bin(listed.bin).at_most
  }

  trace.used_bins().sorted().filter(bin => trace.bin(bin).status() != :clear).map(bin => {
    held = trace.bin(bin)
    SuspectBin { bin, balance_grams: held.grams, at_most_grams: held.at_most }
  })
}

// ## Customers

pub data Shipment is Row {
  id: Int,
  note: Code,
  customer: Code,
  customer_name: Text,
  batch: Code,
  grams: Grams,
  shipped_on: Date,
}

// The status is its batch's, since a small part of an affected batch may have none of the lot.
pub data MarkedShipment is Json {
  id: Int,
  note: Code,
  shipped_on: Date,
  batch: Code,
  batch_status: Status,
  grams: Grams,
  at_most_grams: Int,
}

// The product that a customer was sent from each kind of batch, and the most of the lot in it all.
pub data Quantities is Json {
  certainly_affected_grams: Int,
  possibly_affected_grams: Int,
  at_most_grams: Int,
}

pub data AffectedCustomer is Json {
  customer: Code,
  name: Text,
  quantities: Flat<Quantities>,
  shipments: List<MarkedShipment>,
}

// Those who were sent any of a batch that isn't clear, with just those shipments.
pub fn affected_customers(trace: Trace, shipments: [Shipment]) -> List<AffectedCustomer> {
  // Nobody is left out, and nobody is listed twice.
  claim every shipment in shipments {
    if trace.batch(shipment.batch).status() != :clear {
      any listed in result { listed.customer == shipment.customer }
    }
  }

  claim every i in 0..result.size {
    every j in 0..i { result[i].customer != result[j].customer }
  }

  // Each has their own shipments, once each, and no others.
  claim every listed in result {
    owed = to_return(trace, shipments, listed.customer)
    listed.shipments.size == owed.size > 0
      and listed.name == owed[0].customer_name
      and every index, shipment in owed { listed.shipments[index].shows(shipment, trace) }
  }

  claim every listed in result {
    listed.quantities.value.are_for(to_return(trace, shipments, listed.customer), trace)
  }

  // Nobody has more of the lot than they're told.
  claim every real: Reality {
    every packing: Packing {
      if bounds(trace, real) and packing.fits(real, shipments) {
        packing.is_within(result, shipments)
      }
    }
  } by {
    shipments_are_under(real, packing, trace, shipments)
    customers_are_under(real, packing, trace, shipments)
  }

  affected = shipments.filter(shipment => trace.batch(shipment.batch).status() != :clear)
  affected.group_by(shipment => shipment.customer).map((customer, sent) => AffectedCustomer {
    customer,
    name: sent[0].customer_name,
    quantities: Flat(quantities(trace, sent)),
    shipments: sent.map(shipment => mark_shipment(trace, shipment)),
  })
}

fn mark_shipment(trace: Trace, shipment: Shipment) -> MarkedShipment {
  // All of the lot that its batch may have could be in this one shipment, if it fits.
  claim result.at_most_grams == min(shipment.grams, trace.batch(shipment.batch).at_most)

  batch = trace.batch(shipment.batch)
  MarkedShipment {
    id: shipment.id,
    note: shipment.note,
    shipped_on: shipment.shipped_on,
    batch: shipment.batch,
    batch_status: batch.status(),
    grams: shipment.grams,
    at_most_grams: batch.part(shipment.grams).at_most,
  }
}

// Shipments of one batch share its limit, and all of them share the lot. So the limit here can be
// less than the sum of theirs.
pub fn quantities(trace: Trace, sent: [Shipment]) -> Quantities {
  claim result.at_most_grams <= trace.poured
  claim result.are_for(sent, trace)

  var grams_by_batch = Map<Code, Int>(), received = Portion {}
  for done, shipment in sent {
    invariant grams_by_batch.entry_list().map(entry => entry.key) == batches_in(sent[..done])
    invariant every batch: Code {
      (grams_by_batch.get(batch) else 0) == grams_of(batch, sent[..done])
    }

    grams_by_batch.get_or_insert(shipment.batch, 0) += shipment.grams
  }

  for batch, grams in grams_by_batch {
    invariant received.at_most == min(trace.poured, grams_by_batch.entry_list().sum(entry => {
      if _rest.has(entry.key) { 0 } else { min(trace.batch(entry.key).at_most, entry.value) }
    }))

    received = received.plus(trace.batch(batch).part(grams), trace.poured)
  }

  spec entries = grams_by_batch.entry_list()
  prove received.at_most
    == min(trace.poured, entries.sum(entry => min(trace.batch(entry.key).at_most, entry.value)))
  prove every entry in entries { entry.value == grams_of(entry.key, sent) }
  prove entries.sum(entry => min(trace.batch(entry.key).at_most, entry.value))
    == sum_of_limits(entries.map(entry => entry.key), sent, trace)
  Quantities {
    certainly_affected_grams: grams_sent(trace, sent, :certainly_affected),
    possibly_affected_grams: grams_sent(trace, sent, :possibly_affected),
    at_most_grams: received.at_most,
  }
}

fn grams_sent(trace: Trace, sent: [Shipment], status: Status) -> Int {
  sent
    .filter(shipment => trace.batch(shipment.batch).status() == status)
    .sum(shipment => shipment.grams)
}
