// Voids and replacements. A correction can clear a batch, so it takes a manager, unless it's an
// operator's void that passes their checks.
part of journal

data Replacing is Json { reason: Reason, replacement: NewMovement }

// It's 404 if the movement is already void.
fn void_movement(operator: Operator, edit tx: Tx, id: Int, voiding: Voiding) {
  claim if succeeds and not access.is_manager(operator) {
    last find_slip(operator: operator, id: id) returned found
      and last could_carry_a_withdrawn_lot(slip: found) returned false
  }

  var is_refused = false
  if not access.is_manager(operator) {
    slip = find_slip(operator, edit tx, id)
    is_refused = could_carry_a_withdrawn_lot(operator, edit tx, slip)
    if not is_refused { conflict_with_widenings(operator, edit tx, slip.bin) }
  }

  conflict_with_cleanouts(operator, edit tx)
  tx.must_change("""
    update {access.movements(operator)}
    set voided_by = {access.account_id(operator)}, voided_at = now(), void_reason = {voiding.reason}
    where id = {id}
    """)
  if is_refused {
    // If a manager would get 409, that's the better answer. So the database's rules go first.
    _ = tx.execute_and_count("set constraints all immediate")
    fail needs_manager("Voiding that movement could narrow a recall, so a manager has to do it.")
  }
}

// This is one change, so no report sees the gap, and a draw can be corrected after its batch has
// been shipped.
fn replace_movement(
  manager: Manager,
  edit tx: Tx,
  id: Int,
  replacing: Replacing,
) -> Created<Added> {
  operator = access.as_operator(manager)
  void_movement(operator, edit tx, id, Voiding { reason: replacing.reason })
  check_fields(operator, edit tx, replacing.replacement)
  Created(record(operator, edit tx, replacing.replacement, replaces: id))
}
