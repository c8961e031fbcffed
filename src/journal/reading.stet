// Lists the movements for a caller, and reads the whole history for a report.
part of journal

data EntryRow is Row {
  id: Int,
  at: Moment,
  columns: Columns,
  recorded_by: Int,
  recorded_at: Moment,
  replaces: Int?,
  void: Void,
}

data Entry is Json {
  id: Int,
  at: Moment,
  movement: Flat<Movement>,
  recorded_by: Int,
  recorded_at: Moment,
  replaces: Int?,
  void: Flat<Void>,
}

fn EntryRow.entry(self) -> Entry {
  Entry {
    id: @id,
    at: @at,
    movement: Flat(@columns.stored_movement()),
    recorded_by: @recorded_by,
    recorded_at: @recorded_at,
    replaces: @replaces,
    void: Flat(@void),
  }
}

// A blank filter is refused, so that it isn't mistaken for a narrow one.
data Filter { bin: Code? = none, lot: Code? = none, batch: Code? = none }
Filter is http.Query { null_is_none = false }

fn list_movements(operator: Operator, filter: Filter, paging: Paging) -> Page<Entry> {
  var rows = access.movements_with_voided(operator)
  if filter.bin is some(bin) {
    rows = rows.where_any(["from_bin = {bin}", "to_bin = {bin}"])
  }

  if filter.lot is some(lot) { rows = rows.where("lot = {lot}") }
  if filter.batch is some(batch) { rows = rows.where("batch = {batch}") }
  page = db.page<EntryRow>(rows, "at, id", paging.page())
  Page { items: page.items.map(found => found.entry()), next: page.next }
}

data HistoryRow is Row { id: Int, at: Moment, columns: Columns }

// Movements of one moment share no bin, so they can go in any order, and going by their bins keeps
// it the same however they were entered. Pours go last, since nothing else at that moment can carry
// what they add to the lot.
const time_order: Sql = "at, kind = 'pour', from_bin, to_bin"

// Every movement that counts, in time order.
pub fn history(operator: Operator, edit tx: Tx) -> History {
  rows = tx.all<HistoryRow>("select * from {access.movements(operator)} order by {time_order}")
  History {
    movements: rows.map(found => found.columns.stored_movement()),
    stamps: rows.map(found => Stamp { id: found.id, at: found.at }),
  }
}

// How many of the history's movements happened by `at`, including those at that very moment.
pub fn count_until(operator: Operator, edit tx: Tx, at: Moment) -> Size {
  row.required(tx.one<Size>("select count(*) from {access.movements(operator)} where at <= {at}"))
}
