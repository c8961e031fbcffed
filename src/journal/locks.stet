// Keeps an operator's check true until their change commits.
part of journal

// Every change that can widen a recall calls this. Otherwise a cleanout that had just passed its
// check could commit after that change, and clear a batch that a report had already shown. Postgres
// would count the cleanout as the earlier. But if each of the two reads what the other writes, it
// has one of them run again. The same goes for an operator's void.
pub fn conflict_with_cleanouts(operator: Operator, edit tx: Tx) {
  _ = tx.one<Int>("select count(name) from {access.bins(operator)}")
}

// This changes nothing. It's the write that `conflict_with_cleanouts` reads.
fn conflict_with_widenings(operator: Operator, edit tx: Tx, bin: Code) {
  tx.execute("update {access.bins(operator)} set name = name where code = {bin}")
}
