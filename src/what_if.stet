// How a recall would differ, had one bin been cleaned out once more.
//
// The cleanout throws away what the bin held. Later draws keep their recorded weights, so any
// shortfall is taken to be made up with other material.
part differences

import json { Json }
import ./movement { Cleanout, Movement }
import ./report { Batch, Finding, Quantities, Shipment, Totals }
import ./terms { Code }
import ./tracing { Trace }

// `position` is how many of the history's movements come before it.
pub data ExtraCleanout { bin: Code, position: Size }

pub data BatchChange is Json { batch: Code, as_recorded: Finding, with_cleanout: Finding }

pub data CustomerChange is Json {
  customer: Code,
  as_recorded: Quantities,
  with_cleanout: Quantities,
}

// It lists only the batches and the customers that would differ.
pub data Comparison is Json {
  discarded_grams: Int,
  as_recorded: Totals,
  with_cleanout: Totals,
  batches: List<BatchChange>,
  customers: List<CustomerChange>,
}

pub fn compare(
  lot: Code,
  history: [Movement],
  batches: [Batch],
  shipments: [Shipment],
  extra: ExtraCleanout,
) -> Comparison {
  require extra.position <= history.size

  // It never widens the recall. No limit rises, no clear batch is drawn in, and no customer has
  // more to return.
  claim every change in result.batches {
    change.with_cleanout.at_most_grams <= change.as_recorded.at_most_grams
      and change.with_cleanout.grams == change.as_recorded.grams
      and if change.as_recorded.status == :clear { change.with_cleanout.status == :clear }
  }

  claim result.with_cleanout.clear.batches >= result.as_recorded.clear.batches
  claim result.with_cleanout.clear.grams >= result.as_recorded.clear.grams
  claim every change in result.customers { change.with_cleanout.are_within(change.as_recorded) }

  // It sets the report as it is beside the one that recording the cleanout would give.
  claim result.compares(
    tracing.follow(lot, history),
    tracing.follow(lot, with_cleanout(history, extra)),
    batches,
    shipments,
  )
  claim result.discarded_grams
    == tracing.balance(history[..extra.position], extra.position, extra.bin)

  recorded = tracing.follow(lot, history)
  cleaned = tracing.follow(lot, with_cleanout(history, extra))
  proof tracing.cleanout_raises_no_limit(
    lot,
    with_cleanout(history, extra),
    history,
    extra.position,
  )

  // The claims about totals and customers follow from this.
  prove cleaned.is_within(recorded)
  proof report.clear_stays_clear(cleaned, recorded, batches)
  Comparison {
    discarded_grams: tracing.follow_upper_limits(lot, history[..extra.position])
      .bin(extra.bin).grams,
    as_recorded: report.totals(recorded, batches),
    with_cleanout: report.totals(cleaned, batches),
    batches: changed_batches(recorded, cleaned, batches),
    customers: changed_customers(recorded, cleaned, shipments),
  }
}

fn with_cleanout(history: [Movement], extra: ExtraCleanout) -> List<Movement> {
  require extra.position <= history.size
  claim result
    == history[..extra.position]
      + [:cleanout(Cleanout { bin: extra.bin })]
      + history[extra.position..]

  var changed = copy history
  changed.insert(extra.position, :cleanout(Cleanout { bin: extra.bin }))
  changed
}

fn changed_batches(recorded: Trace, cleaned: Trace, batches: [Batch]) -> List<BatchChange> {
  claim lists_batches(result, recorded, cleaned, batches)

  batches
    .filter(batch => recorded.batch(batch.code) != cleaned.batch(batch.code))
    .map(batch => BatchChange {
      batch: batch.code,
      as_recorded: Finding.of(recorded.batch(batch.code)),
      with_cleanout: Finding.of(cleaned.batch(batch.code)),
    })
}

fn changed_customers(
  recorded: Trace,
  cleaned: Trace,
  shipments: [Shipment],
) -> List<CustomerChange> {
  claim if cleaned.is_within(recorded) {
    every change in result { change.with_cleanout.are_within(change.as_recorded) }
  }

  claim lists_customers(result, recorded, cleaned, shipments)

  proof report.limits_carry_over(cleaned, recorded)
  shipments
    .group_by(shipment => shipment.customer)
    .map((customer, sent) => CustomerChange {
      customer,
      as_recorded: report.quantities(recorded, sent),
      with_cleanout: report.quantities(cleaned, sent),
    })
    .filter(change => change.as_recorded != change.with_cleanout)
}
