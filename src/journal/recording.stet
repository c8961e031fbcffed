// Checks a movement and adds it, whether it's new or replaces another.
part of journal

data NewMovement is Json { at: Moment, movement: Flat<Movement> }
data Added is Json, Row { id: Int }

fn record(operator: Operator, edit tx: Tx, new: NewMovement, replaces: Int?) -> Added {
  if new.movement.value is :cleanout(cleanout) and not access.is_manager(operator) {
    check_late_cleanout(operator, edit tx, cleanout.bin, new.at)
  } else {
    lock_before_widening(operator, edit tx)
  }

  Columns { kind, lot, from_bin, to_bin, batch, grams } = Columns.of(new.movement.value)
  row.required(tx.execute_one<Added>("""
    insert into {access.movements(operator)}
      (at, kind, lot, from_bin, to_bin, batch, grams, replaces, recorded_by)
    values ({new.at}, {kind}, {lot}, {from_bin}, {to_bin}, {batch}, {grams}, {replaces},
      {access.account_id(operator)})
    returning *
    """))
}

fn check_fields(operator: Operator, edit tx: Tx, new: NewMovement) {
  check_time(new.at)
  check_codes(operator, edit tx, new.movement.value)
}

// How far ahead of the server's clock an operator's may be.
const clock_allowance = 5m

const start_of_2000 = Moment.from_seconds(946_684_800)

// A pour that's misdated into the future would clear the batches that really followed it, and a
// draw that's misdated into the past would clear its own.
fn check_time(at: Moment) {
  if at > Clock.now() + clock_allowance {
    fail error.with_field(error.bad_request("That time is in the future."), "at")
  }

  if at < start_of_2000 {
    fail error.with_field(error.bad_request("That time is before the year 2000."), "at")
  }
}

fn check_codes(operator: Operator, edit tx: Tx, movement: Movement) {
  match movement {
    :pour(pour) => {
      registers.check_lot(operator, edit tx, pour.lot)
      registers.check_bin(operator, edit tx, pour.bin)
    }
    :draw(draw) => {
      registers.check_bin(operator, edit tx, draw.bin)
      registers.check_batch(operator, edit tx, draw.batch)
    }
    :transfer(transfer) => {
      registers.check_bin(operator, edit tx, transfer.from, field: "from")
      registers.check_bin(operator, edit tx, transfer.to, field: "to")
    }
    :cleanout(cleanout) => registers.check_bin(operator, edit tx, cleanout.bin)
    :rework(rework) => {
      registers.check_batch(operator, edit tx, rework.batch)
      registers.check_bin(operator, edit tx, rework.bin)
    }
  }
}
