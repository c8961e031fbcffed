// Voids and replacements. A correction can clear a batch, so it takes a manager, unless it's an
// operator's void that passes their checks.
part of journal

// It's 404 if the movement is already void.
fn void_movement(operator: Operator, edit tx: Tx, id: Int, voiding: Voiding) {
  claim if succeeds and not access.is_manager(operator) {
    last find_slip(operator: operator, id: id) returned found
      and last could_carry_a_withdrawn_lot(slip: found) returned false
  }

  if access.is_manager(operator) {
    mark_void(operator, edit tx, id, voiding)
  } else {
    take_back_slip(operator, edit tx, id, voiding)
  }
}

fn take_back_slip(operator: Operator, edit tx: Tx, id: Int, voiding: Voiding) {
  slip = find_slip(operator, edit tx, id)
  if could_carry_a_withdrawn_lot(operator, edit tx, slip) {
    // If a manager would get 409, that's the better answer. So the void is first tried against the
    // database's rules. Either failure rolls it back.
    mark_void(operator, edit tx, id, voiding)
    _ = tx.execute_and_count("set constraints all immediate")
    fail needs_manager("Voiding that movement could narrow a recall, so a manager has to do it.")
  }

  lock_after_operator_check(operator, edit tx, slip.bin)
  mark_void(operator, edit tx, id, voiding)
}

fn mark_void(operator: Operator, edit tx: Tx, id: Int, voiding: Voiding) {
  lock_before_widening(operator, edit tx)  // The movement may be a cleanout.
  tx.must_change("""
    update {access.movements(operator)}
    set voided_by = {access.account_id(operator)}, voided_at = now(), void_reason = {voiding.reason}
    where id = {id}
    """)
}

data Replacing is Json { reason: Reason, replacement: NewMovement }

// This is one change, so no report sees the gap, and a draw can be corrected after its batch has
// been shipped.
fn replace_movement(
  manager: Manager,
  edit tx: Tx,
  id: Int,
  replacing: Replacing,
) -> Created<Added> {
  operator = access.as_operator(manager)
  void_movement(operator, edit tx, id, Voiding { reason: replacing.reason })
  check_fields(operator, edit tx, replacing.replacement)
  Created(record(operator, edit tx, replacing.replacement, replaces: id))
}
