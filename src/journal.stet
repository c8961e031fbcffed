// The record of movements. They may be entered late and in any order, since each says when it
// happened. No balance is checked here: a draw that the books can't explain still happened, and
// refusing it would lose a path.
part posting, upstream

import error
import format { Flat }
import json { Json }
import sql { Row }
import server/db { Page, Tx }
import server/http { Attempt, Created }
import server/marks
import server/repeats
import server/row
import server/verbs { Verbs }
import ./access { Manager, Operator }
import ./movement { Cleanout, Draw, History, Movement, Pour, Rework, Stamp, Transfer }
import ./refused_pours { OverItsLot }
import ./registers { Paging }
import ./terms { Code, Grams, Reason }
import ./tracing
import ./voiding { Void, Voiding }

pub fn add_routes(edit router: http.Router<Text>) {
  // At worst, the check on an operator's void or late cleanout reads as much as a report does.
  router.with(http.Options { cpu: 5s, memory: 2 << 30 }, group => {
    group.writes(post_movements, answer_new_movement)
    group.change("POST /movements/:id/void", void_movement)
  })

  router.read("GET /movements", list_movements)
  router.change("POST /movements/:id/replace", replace_movement)
}

// ## How a movement is stored

type Kind = pour | draw | transfer | cleanout | rework
Kind is Row

// A cleanout's bin is its `from_bin`.
data Columns is Row {
  kind: Kind,
  lot: Code? = none,
  from_bin: Code? = none,
  to_bin: Code? = none,
  batch: Code? = none,
  grams: Grams? = none,
}

fn Columns.of(movement: Movement) -> Columns {
  claim result.movement() == some(movement)

  match movement {
    :pour(Pour { lot, bin, grams }) => Columns { kind: :pour, lot, to_bin: bin, grams }
    :draw(Draw { bin, batch, grams }) => Columns { kind: :draw, from_bin: bin, batch, grams }
    :transfer(Transfer { from, to, grams }) => Columns {
      kind: :transfer,
      from_bin: from,
      to_bin: to,
      grams,
    }
    :cleanout(Cleanout { bin }) => Columns { kind: :cleanout, from_bin: bin }
    :rework(Rework { batch, bin, grams }) => Columns { kind: :rework, batch, to_bin: bin, grams }
  }
}

fn Columns.movement(self) -> Movement? {
  match @kind {
    :pour => :pour(Pour { lot: try @lot, bin: try @to_bin, grams: try @grams })
    :draw => :draw(Draw { bin: try @from_bin, batch: try @batch, grams: try @grams })
    :transfer => :transfer(Transfer { from: try @from_bin, to: try @to_bin, grams: try @grams })
    :cleanout => :cleanout(Cleanout { bin: try @from_bin })
    :rework => :rework(Rework { batch: try @batch, bin: try @to_bin, grams: try @grams })
  }
}

fn Columns.stored_movement(self) -> Movement {
  @movement() else panic("the table's checks give each kind its columns")
}

// ## Recording

data NewMovement is Json { at: Moment, movement: Flat<Movement> }
data Added is Json, Row { id: Int }

// How far ahead of the server's clock an operator's may be.
const clock_allowance = 5m

const start_of_2000 = Moment.from_seconds(946_684_800)

fn add_movement(operator: Operator, edit tx: Tx, new: NewMovement) -> Added {
  check_fields(operator, edit tx, new)
  if new.movement.value is :pour(pour) {
    refused_pours.check_weight(operator, edit tx, new.at, pour)
  }

  record(operator, edit tx, new, replaces: none)
}

fn record(operator: Operator, edit tx: Tx, new: NewMovement, replaces: Int?) -> Added {
  if new.movement.value is :cleanout(cleanout) and not access.is_manager(operator) {
    check_late_cleanout(operator, edit tx, cleanout.bin, new.at)
  } else {
    conflict_with_cleanouts(operator, edit tx)
  }

  Columns { kind, lot, from_bin, to_bin, batch, grams } = Columns.of(new.movement.value)
  row.required(tx.execute_one<Added>("""
    insert into {access.movements(operator)}
      (at, kind, lot, from_bin, to_bin, batch, grams, replaces, recorded_by)
    values ({new.at}, {kind}, {lot}, {from_bin}, {to_bin}, {batch}, {grams}, {replaces},
      {access.account_id(operator)})
    returning *
    """))
}

fn check_fields(operator: Operator, edit tx: Tx, new: NewMovement) {
  check_time(new.at)
  check_codes(operator, edit tx, new.movement.value)
}

// A pour that's misdated into the future would clear the batches that really followed it, and a
// draw that's misdated into the past would clear its own.
fn check_time(at: Moment) {
  if at > Clock.now() + clock_allowance {
    fail error.with_field(error.bad_request("That time is in the future."), "at")
  }

  if at < start_of_2000 {
    fail error.with_field(error.bad_request("That time is before the year 2000."), "at")
  }
}

fn check_codes(operator: Operator, edit tx: Tx, movement: Movement) {
  match movement {
    :pour(pour) => {
      registers.check_lot(operator, edit tx, pour.lot)
      registers.check_bin(operator, edit tx, pour.bin)
    }
    :draw(draw) => {
      registers.check_bin(operator, edit tx, draw.bin)
      registers.check_batch(operator, edit tx, draw.batch)
    }
    :transfer(transfer) => {
      registers.check_bin(operator, edit tx, transfer.from, field: "from")
      registers.check_bin(operator, edit tx, transfer.to, field: "to")
    }
    :cleanout(cleanout) => registers.check_bin(operator, edit tx, cleanout.bin)
    :rework(rework) => {
      registers.check_batch(operator, edit tx, rework.batch)
      registers.check_bin(operator, edit tx, rework.bin)
    }
  }
}

// ## Late cleanouts
// A cleanout is the one movement that can narrow a recall, and one that could needs a manager.

fn check_late_cleanout(operator: Operator, edit tx: Tx, bin: Code, at: Moment) {
  // The first question is the quick one, and settles any cleanout that's entered on time.
  if is_taken_from_after(operator, edit tx, bin, at) and is_suspect(operator, edit tx, bin, at) {
    fail needs_manager("That cleanout could narrow a recall, so a manager has to record it.")
  }

  conflict_with_widenings(operator, edit tx, bin)
}

fn needs_manager(why: error.Sentence) -> error.Error { error.forbidden(why, code: "needs_manager") }

// This changes nothing. It's the write that `conflict_with_cleanouts` reads.
fn conflict_with_widenings(operator: Operator, edit tx: Tx, bin: Code) {
  tx.execute("update {access.bins(operator)} set name = name where code = {bin}")
}

// Every change that can widen a recall calls this. Otherwise a cleanout that had just passed its
// check could commit after that change, and clear a batch that a report had already shown. Postgres
// would count the cleanout as the earlier. But if each of the two reads what the other writes, it
// has one of them run again. The same goes for an operator's void.
pub fn conflict_with_cleanouts(operator: Operator, edit tx: Tx) {
  _ = tx.one<Int>("select count(name) from {access.bins(operator)}")
}

// Whether a draw or a transfer leaves the bin after `at`, and before its next cleanout.
fn is_taken_from_after(operator: Operator, edit tx: Tx, bin: Code, at: Moment) -> Bool {
  next = tx.one<Kind>("""
    select kind from {access.movements(operator)} where from_bin = {bin} and at > {at}
    order by at limit 1
    """)
  next is some(:draw | :transfer)
}

fn withdrawn_lots(operator: Operator, edit tx: Tx) -> List<Code> {
  tx.all<Code>("select lot from {access.recalls_to_check(operator)}")
}

// Whether a withdrawn lot has reached the bin by `at`.
fn is_suspect(operator: Operator, edit tx: Tx, bin: Code, at: Moment) -> Bool {
  lots = withdrawn_lots(operator, edit tx)
  tracing.bins_reached(Set.of(lots), ways_into(operator, edit tx, lots, bin, at)).has(bin)
}

// ## Correcting
// A correction can clear a batch, so it takes a manager. But an operator can take back a slip,
// which is a movement that they've just recorded, unless it could have carried a withdrawn lot.

data Replacing is Json { reason: Reason, replacement: NewMovement }

// It's 404 if the movement is already void.
fn void_movement(operator: Operator, edit tx: Tx, id: Int, voiding: Voiding) {
  claim if succeeds and not access.is_manager(operator) {
    last find_slip(operator: operator, id: id) returned found
      and last could_carry_a_withdrawn_lot(slip: found) returned false
  }

  var is_refused = false
  if not access.is_manager(operator) {
    slip = find_slip(operator, edit tx, id)
    is_refused = could_carry_a_withdrawn_lot(operator, edit tx, slip)
    if not is_refused { conflict_with_widenings(operator, edit tx, slip.bin) }
  }

  conflict_with_cleanouts(operator, edit tx)
  tx.must_change("""
    update {access.movements(operator)}
    set voided_by = {access.account_id(operator)}, voided_at = now(), void_reason = {voiding.reason}
    where id = {id}
    """)
  if is_refused {
    // If a manager would get 409, that's the better answer. So the database's rules go first.
    _ = tx.execute_and_count("set constraints all immediate")
    fail needs_manager("Voiding that movement could narrow a recall, so a manager has to do it.")
  }
}

const time_to_take_back = 15m

// For a transfer, `bin` is the one that it left.
data Slip is Row { at: Moment, columns: Columns, bin: Code, recorded_by: Int, is_recent: Bool }

// Its age goes by the database's clock, which is the one that `recorded_at` came from.
fn find_slip(operator: Operator, edit tx: Tx, id: Int) -> Slip {
  found = error.found(tx.one<Slip>("""
    select *, coalesce(from_bin, to_bin) as bin, now() - recorded_at <= {time_to_take_back} as is_recent
    from {access.movements(operator)} where id = {id}
    """))
  if found.recorded_by != access.account_id(operator) {
    fail needs_manager("Another account recorded that movement, so a manager has to void it.")
  }

  if not found.is_recent {
    fail needs_manager("That was recorded more than 15 minutes ago, so a manager has to void it.")
  }

  found
}

// A rework is itself a way into its bin, so its batch's draws are among those read.
fn could_carry_a_withdrawn_lot(operator: Operator, edit tx: Tx, slip: Slip) -> Bool {
  lots = withdrawn_lots(operator, edit tx)
  var history = match slip.columns.kind {
    :pour | :cleanout => List<Movement>()
    :draw | :transfer | :rework => ways_into(operator, edit tx, lots, slip.bin, slip.at)
  }

  history.push(slip.columns.stored_movement())
  tracing.could_carry(Set.of(lots), history, history.size - 1)
}

// This is one change, so no report sees the gap, and a draw can be corrected after its batch has
// been shipped.
fn replace_movement(
  manager: Manager,
  edit tx: Tx,
  id: Int,
  replacing: Replacing,
) -> Created<Added> {
  operator = access.as_operator(manager)
  void_movement(operator, edit tx, id, Voiding { reason: replacing.reason })
  check_fields(operator, edit tx, replacing.replacement)
  Created(record(operator, edit tx, replacing.replacement, replaces: id))
}

// ## Reading

data EntryRow is Row {
  id: Int,
  at: Moment,
  columns: Columns,
  recorded_by: Int,
  recorded_at: Moment,
  replaces: Int?,
  void: Void,
}

data Entry is Json {
  id: Int,
  at: Moment,
  movement: Flat<Movement>,
  recorded_by: Int,
  recorded_at: Moment,
  replaces: Int?,
  void: Flat<Void>,
}

fn EntryRow.entry(self) -> Entry {
  Entry {
    id: @id,
    at: @at,
    movement: Flat(@columns.stored_movement()),
    recorded_by: @recorded_by,
    recorded_at: @recorded_at,
    replaces: @replaces,
    void: Flat(@void),
  }
}

// A blank filter is refused, so that it isn't mistaken for a narrow one.
data Filter { bin: Code? = none, lot: Code? = none, batch: Code? = none }
Filter is http.Query { null_is_none = false }

fn list_movements(operator: Operator, filter: Filter, paging: Paging) -> Page<Entry> {
  var rows = access.movements_with_voided(operator)
  if filter.bin is some(bin) {
    rows = rows.where_any(["from_bin = {bin}", "to_bin = {bin}"])
  }

  if filter.lot is some(lot) { rows = rows.where("lot = {lot}") }
  if filter.batch is some(batch) { rows = rows.where("batch = {batch}") }
  page = db.page<EntryRow>(rows, "at, id", paging.page())
  Page { items: page.items.map(found => found.entry()), next: page.next }
}

data HistoryRow is Row { id: Int, at: Moment, columns: Columns }

// Movements of one moment share no bin, so they can go in any order, and going by their bins keeps
// it the same however they were entered. Pours go last, since nothing else at that moment can carry
// what they add to the lot.
const time_order: Sql = "at, kind = 'pour', from_bin, to_bin"

// Every movement that counts, in time order.
pub fn history(operator: Operator, edit tx: Tx) -> History {
  rows = tx.all<HistoryRow>("select * from {access.movements(operator)} order by {time_order}")
  History {
    movements: rows.map(found => found.columns.stored_movement()),
    stamps: rows.map(found => Stamp { id: found.id, at: found.at }),
  }
}

// How many of the history's movements happened by `at`, including those at that very moment.
pub fn count_until(operator: Operator, edit tx: Tx, at: Moment) -> Size {
  row.required(tx.one<Size>("select count(*) from {access.movements(operator)} where at <= {at}"))
}
