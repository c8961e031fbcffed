// Keeps an operator's check true until their change commits.
//
// Serializable transactions aren't enough for that. A late cleanout or a void that had just passed
// its check could commit after a change that widens the recall, and so clear a batch that a report
// had already shown. Postgres would allow it, by counting the operator's change as the earlier. But
// if each of the two reads what the other writes, it has one of them run again.
//
// The check already reads what the widening change writes. These two add the other half, by a write
// to a bin's row that changes nothing, and a read of every bin's.
part of journal

// Every change that can widen a recall has to call this, whoever makes it.
pub fn lock_before_widening(operator: Operator, edit tx: Tx) {
  _ = tx.one<Int>("select count(name) from {access.bins(operator)}")
}

// Every change that has passed one of the checks in operator_checks.stet has to call this.
fn lock_after_operator_check(operator: Operator, edit tx: Tx, bin: Code) {
  tx.execute("update {access.bins(operator)} set name = name where code = {bin}")
}
