// The two things that an operator could do to narrow a recall, and when each needs a manager.
part of journal

fn needs_manager(why: error.Sentence) -> error.Error { error.forbidden(why, code: "needs_manager") }

fn withdrawn_lots(operator: Operator, edit tx: Tx) -> List<Code> {
  tx.all<Code>("select lot from {access.recalls_to_check(operator)}")
}

// ## Late cleanouts
// A cleanout is the one movement that can narrow a recall, and one that could needs a manager.

fn check_late_cleanout(operator: Operator, edit tx: Tx, bin: Code, at: Moment) {
  // The first question is the quick one, and settles any cleanout that's entered on time.
  if is_taken_from_after(operator, edit tx, bin, at) and is_suspect(operator, edit tx, bin, at) {
    fail needs_manager("That cleanout could narrow a recall, so a manager has to record it.")
  }

  lock_after_operator_check(operator, edit tx, bin)
}

// Whether a draw or a transfer leaves the bin after `at`, and before its next cleanout.
fn is_taken_from_after(operator: Operator, edit tx: Tx, bin: Code, at: Moment) -> Bool {
  next = tx.one<Kind>("""
    select kind from {access.movements(operator)} where from_bin = {bin} and at > {at}
    order by at limit 1
    """)
  next is some(:draw | :transfer)
}

// Whether a withdrawn lot has reached the bin by `at`.
fn is_suspect(operator: Operator, edit tx: Tx, bin: Code, at: Moment) -> Bool {
  lots = withdrawn_lots(operator, edit tx)
  tracing.bins_reached(Set.of(lots), ways_into(operator, edit tx, lots, bin, at)).has(bin)
}

// ## Voids
// An operator can take back a slip, which is a movement that they've just recorded, unless it could
// have carried a withdrawn lot.

const time_to_take_back = 15m

// For a transfer, `bin` is the one that it left.
data Slip is Row { at: Moment, columns: Columns, bin: Code, recorded_by: Int, is_recent: Bool }

// Its age goes by the database's clock, which is the one that `recorded_at` came from.
fn find_slip(operator: Operator, edit tx: Tx, id: Int) -> Slip {
  found = error.found(tx.one<Slip>("""
    select *, coalesce(from_bin, to_bin) as bin, now() - recorded_at <= {time_to_take_back} as is_recent
    from {access.movements(operator)} where id = {id}
    """))
  if found.recorded_by != access.account_id(operator) {
    fail needs_manager("Another account recorded that movement, so a manager has to void it.")
  }

  if not found.is_recent {
    fail needs_manager("That was recorded more than 15 minutes ago, so a manager has to void it.")
  }

  found
}

// A rework is itself a way into its bin, so its batch's draws are among those read.
fn could_carry_a_withdrawn_lot(operator: Operator, edit tx: Tx, slip: Slip) -> Bool {
  lots = withdrawn_lots(operator, edit tx)
  var history = match slip.columns.kind {
    :pour | :cleanout => List<Movement>()
    :draw | :transfer | :rework => ways_into(operator, edit tx, lots, slip.bin, slip.at)
  }

  history.push(slip.columns.stored_movement())
  tracing.could_carry(Set.of(lots), history, history.size - 1)
}
