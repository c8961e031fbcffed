// Withdrawn lots, and the reports on them. No verdict is stored. Each report is worked out from the
// records as they are when it's asked for, so one that's entered late can't be missed.
import error
import json { Json }
import sql { Row }
import server/db { Page, Tx }
import server/http { Created }
import server/row_ids { Id }
import server/verbs { Verbs }
import ./access { Manager, Recalls }
import ./journal { RefusedPour }
import ./movement { History }
import ./registers { Lot, Paging }
import ./report { AffectedCustomer, MarkedBatch, Outgoings, Shipment, Stock, SuspectBin, Totals }
import ./reworks { MarkedRework }
import ./shipments
import ./shortfalls { Shortfall }
import ./terms { Code, Reason }
import ./tracing { Status }
import ./what_if { Comparison, ExtraCleanout }

pub fn add_routes(edit router: http.Router<Text>) {
  router.change("POST /recalls", withdraw)
  router.read("GET /recalls", list_recalls)

  // A report reads the plant's whole history. A million movements take about 2 s and 700 MB.
  router.with(http.Options { time_limit: 2m, cpu: 5s, memory: 2 << 30 }, reports => {
    reports.read("GET /recalls/:lot", show_summary)
    reports.read("GET /recalls/:lot/batches", show_batches)
    reports.read("GET /recalls/:lot/customers", show_customers)
    reports.read("GET /recalls/:lot/extra-cleanout", try_cleanout)
  })
}

// ## Withdrawals

data NewRecall is Json { lot: Code, reason: Reason }
data Recall is Json, Row { lot: Id<Recalls>, reason: Text, recorded_by: Int, recorded_at: Moment }

fn withdraw(manager: Manager, edit tx: Tx, new: NewRecall) -> Created<Recall> {
  registers.check_lot(access.as_operator(manager), edit tx, new.lot)
  journal.lock_before_widening(access.as_operator(manager), edit tx)
  added = tx.execute_one<Recall>("""
    insert into {access.recalls(manager)} (lot, reason, recorded_by)
    values ({new.lot}, {new.reason}, {access.account_id(access.as_operator(manager))})
    on conflict (lot) do nothing returning *
    """)
  Created(added else fail error.conflict("That lot is already withdrawn.", code: "withdrawn"))
}

fn list_recalls(manager: Manager, paging: Paging) -> Page<Recall> {
  db.page<Recall>(access.recalls(manager), "lot", paging.page())
}

// ## Reports

// All that a report is made from, as it was at one moment.
data Records { lot: Lot, history: History, batches: List<report.Batch>, shipments: List<Shipment> }

fn read_records(manager: Manager, edit tx: Tx, lot: Code) -> Records {
  claim if succeeds {
    (last journal.history returned history and result.history == history)
      and (last shipments.all returned sent and result.shipments == sent)
  }

  operator = access.as_operator(manager)
  Records {
    lot: error.found(tx.one<Lot>("""
      select * from {access.lots(operator)}
      where code = {lot} and code in (select lot from {access.recalls(manager)})
      """)),
    history: journal.history(operator, edit tx),
    batches: tx.all<report.Batch>("select * from {access.batches(operator)} order by code"),
    shipments: shipments.all(operator, edit tx),
  }
}

fn Records.outgoings(self) -> Outgoings { Outgoings.of(@history.movements, @shipments) }

data Summary is Json {
  lot: Lot,
  poured_grams: Int,
  unpoured_grams: Int,
  totals: Totals,
  batches_cut_short: Int,
  affected_stock: Stock,
  suspect_bins: List<SuspectBin>,
  reworks: List<MarkedRework>,
  shortfalls: List<Shortfall>,
  refused_pours: List<RefusedPour>,
}

fn show_summary(manager: Manager, request: http.Request, lot: Code) -> Summary {
  // A bin is listed from when the lot reaches it until its cleanout, whatever its balance.
  claim if succeeds {
    last journal.history returned history and every bin: Code {
      (any listed in result.suspect_bins { listed.bin == bin })
        == tracing.reaches_bin(lot, history.movements, history.movements.size, bin)
    }
  }

  claim if succeeds {
    last read_records(lot: lot) returned found
      and result.totals
        == report.totals(tracing.follow(lot, found.history.movements), found.batches)
      and result.batches_cut_short
        == report.count_cut_short(tracing.follow(lot, found.history.movements), found.batches)
      and result.poured_grams == tracing.follow(lot, found.history.movements).poured
      and result.poured_grams + result.unpoured_grams == found.lot.grams
  }

  claim if succeeds {
    last journal.history returned history and shortfalls.are_listed(result.shortfalls, history)
  }

  claim if succeeds {
    last journal.history returned history
      and reworks.are_listed(result.reworks, tracing.follow(lot, history.movements), history)
  }

  claim if succeeds {
    last read_records returned found
      and result.affected_stock.is_of_recall(
        tracing.follow(lot, found.history.movements),
        found.batches,
        found.history.movements,
        found.shipments,
      )
  }

  // What's shipped, reworked and on hand adds up to the weight of the affected batches.
  claim if succeeds {
    result.affected_stock.grams()
      == result.totals.certainly_affected.grams + result.totals.possibly_affected.grams
  }

  (records, refused) = db.snapshot(
    tx => (
      read_records(manager, edit tx, lot),
      journal.refused_pours(access.as_operator(manager), edit tx, lot),
    )
  )

  summary = request.compute(() => {
    trace = tracing.follow(lot, records.history.movements)
    Summary {
      lot: records.lot,
      poured_grams: trace.poured,
      unpoured_grams: records.lot.grams - trace.poured,
      totals: report.totals(trace, records.batches),
      batches_cut_short: report.count_cut_short(trace, records.batches),
      affected_stock: report.affected_stock(trace, records.batches, records.outgoings()),
      suspect_bins: report.suspect_bins(trace),
      reworks: reworks.find(trace, records.history),
      shortfalls: shortfalls.find(records.history),
      refused_pours: refused,
    }
  })

  // The prover only looks inside `compute` if a step names its result. The next two routes have
  // such a step too.
  prove summary.suspect_bins == report.suspect_bins(tracing.follow(lot, records.history.movements))
  summary
}

data BatchFilter is http.Query { status: Status? = none }

// A report's list is never split into pages, since those could disagree with each other.
data Items<T> { items: List<T> }
Items<T: Json> is Json

fn show_batches(
  manager: Manager,
  request: http.Request,
  lot: Code,
  filter: BatchFilter,
) -> Items<MarkedBatch> {
  claim if succeeds {
    last read_records returned found
      and result.items
        == report.mark_batches(
          tracing.follow(lot, found.history.movements),
          found.batches,
          found.outgoings(),
        ).filter(marked => filter.status is none or filter.status == marked.finding.value.status)
  }

  // A batch is called clear just when no path in time order connects it to the lot.
  claim if succeeds {
    last journal.history returned history and every marked in result.items {
      (marked.finding.value.status == :clear)
        == not tracing.reaches_batch(lot, history.movements, history.movements.size, marked.batch)
    }
  }

  claim if succeeds {
    last read_records returned found and every marked in result.items {
      marked.stock.value.is_of(marked.batch, found.history.movements, found.shipments)
    }
  }

  records = db.snapshot(tx => read_records(manager, edit tx, lot))
  reply = request.compute(() => Items {
    items: report.mark_batches(
      tracing.follow(lot, records.history.movements),
      records.batches,
      records.outgoings(),
    ).filter(marked => filter.status is none or filter.status == marked.finding.value.status),
  })

  prove reply.items
    == report.mark_batches(
      tracing.follow(lot, records.history.movements),
      records.batches,
      records.outgoings(),
    ).filter(marked => filter.status is none or filter.status == marked.finding.value.status)
  reply
}

fn show_customers(manager: Manager, request: http.Request, lot: Code) -> Items<AffectedCustomer> {
  claim if succeeds {
    last read_records returned found
      and result.items
        == report.affected_customers(tracing.follow(lot, found.history.movements), found.shipments)
  }

  records = db.snapshot(tx => read_records(manager, edit tx, lot))
  reply = request.compute(() => Items {
    items: report.affected_customers(
      tracing.follow(lot, records.history.movements),
      records.shipments,
    ),
  })

  prove reply.items
    == report.affected_customers(tracing.follow(lot, records.history.movements), records.shipments)
  reply
}

// The cleanout goes just after `at`, so a movement's own time means "right after that".
data CleanoutQuery is http.Query { bin: Code, at: Moment }

fn try_cleanout(
  manager: Manager,
  request: http.Request,
  lot: Code,
  query: CleanoutQuery,
) -> Comparison {
  claim never uses db.Db.write
  claim if succeeds {
    any what_if.compare(_, _, _, _, _) returned compared { result == compared }
  }

  claim before what_if.compare(traced, history, batches, sent, tried) {
    (last read_records returned found
        and history == found.history.movements
        and batches == found.batches
        and sent == found.shipments)
      and (last journal.count_until(at: query.at) returned count and tried.position == count)
      and traced == lot
      and tried.bin == query.bin
  }

  operator = access.as_operator(manager)
  (records, position) = db.snapshot(tx => {
    registers.check_bin(operator, edit tx, query.bin)
    (read_records(manager, edit tx, lot), journal.count_until(operator, edit tx, query.at))
  })

  extra = ExtraCleanout { bin: query.bin, position }
  request.compute(
    () => what_if.compare(lot, records.history.movements, records.batches, records.shipments, extra)
  )
}
