// What a trace means for the finished batches.
import format { Flat }
import json { Json }
import sql { Row }
import ./terms { Code }
import ./tracing { Portion, Status, Trace }

// Some finished product, and how many of its grams may be from the lot.
pub data Finding is Json { status: Status, grams: Int, at_least_grams: Int, at_most_grams: Int }

fn Finding.of(portion: Portion) -> Finding {
  Finding {
    status: portion.status(),
    grams: portion.grams,
    at_least_grams: portion.at_least,
    at_most_grams: portion.at_most,
  }
}

// ## Batches

pub data Batch is Row { code: Code, product: Text }
pub data MarkedBatch is Json { batch: Code, product: Text, finding: Flat<Finding> }

// A batch with no draws is left out. Its records may be still to come, so it isn't called clear.
pub fn mark_batches(trace: Trace, batches: [Batch]) -> List<MarkedBatch> {
  batches.filter(batch => trace.batch(batch.code).grams > 0).map(batch => MarkedBatch {
    batch: batch.code,
    product: batch.product,
    finding: Flat(Finding.of(trace.batch(batch.code))),
  })
}

// ## Totals

pub data Total is Json { batches: Int, grams: Int }
pub data Totals is Json { certainly_affected: Total, possibly_affected: Total, clear: Total }

pub fn totals(trace: Trace, batches: [Batch]) -> Totals {
  Totals {
    certainly_affected: total(trace, batches, :certainly_affected),
    possibly_affected: total(trace, batches, :possibly_affected),
    clear: total(trace, batches, :clear),
  }
}

fn total(trace: Trace, batches: [Batch], status: Status) -> Total {
  portions = batches
    .map(batch => trace.batch(batch.code))
    .filter(portion => portion.grams > 0 and portion.status() == status)
  Total { batches: portions.size, grams: portions.sum(portion => portion.grams) }
}

// ## Bins

pub data SuspectBin is Json { bin: Code, balance_grams: Int, at_most_grams: Int }

// The bins that need a cleanout, in order of their codes.
pub fn suspect_bins(trace: Trace) -> List<SuspectBin> {
  trace.used_bins().sorted().filter(bin => trace.bin(bin).status() != :clear).map(bin => {
    held = trace.bin(bin)
    SuspectBin { bin, balance_grams: held.grams, at_most_grams: held.at_most }
  })
}
