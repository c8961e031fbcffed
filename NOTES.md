# Notes

## Rules that must always hold
1. A batch is called clear only when no path in time order connects it to the lot, in whatever
   order the records were entered, and however often the lot was reworked.
2. A bin stays suspect until a recorded cleanout, even if its calculated balance reaches zero.
3. No batch, shipment or customer has more of the lot than its upper limit says, and no upper limit
   exceeds the batch's weight or the lot's.
4. A batch is called certainly affected only if it can't have missed the lot. A batch that isn't
   marked as cut short has the highest lower limit that the books allow.
5. Movements in other bins change no batch's status or lower limit, unless transfers, reworks or
   shared batches link those bins to its own. The same goes for an extra cleanout.
6. Trying an extra cleanout never widens the recall, and changes no record.
7. A movement or a shipment that was accepted is never lost, rewritten or counted twice. One that's
   voided stays on record, with who voided it, when and why.
8. A batch's shipments and reworks together weigh no more than its draws, and each of its reworks
   is later than all of its draws, whatever is entered, corrected or sent at once.
9. A recall lists each of these once, and no others: under its customer, every shipment of a batch
   that isn't clear, and in the summary, every rework of such a batch and every draw or transfer
   that exceeds its bin's balance.
10. A recall's shipped, reworked and on-hand grams add up to the weight of its certainly and
    possibly affected batches.
11. A pour that's refused for exceeding its lot's weight changes no status or limit, and is in that
    lot's summary unless a pour of it counts for that bin and time.
12. Only a manager corrects a record, withdraws a lot, reads a recall, lists accounts or hands out a
    token. The one exception is that an operator can void a movement that their own account
    recorded in the last 15 minutes, if the next rule allows it.
13. Once a lot is withdrawn, nothing that an operator records or voids takes a batch out of its
    recall or lowers a batch's upper limit. Their void lowers no bin's upper limit either, so it
    leaves every suspect bin suspect.
14. An account has one token at most. The admin's is `ADMIN_TOKEN`.

## Other rules

### Recording
- One database is one plant. Any operator can read all of its movements and shipments.
- A code has 1 to 64 capitals, digits, `-`, `_` or `.`, and starts with a capital or a digit. A
  lot's code is unique across suppliers. A name has up to 200 characters, and a reason 2,000.
- One weight is 1 g to 1,000 tonnes.
- A bin starts clean and empty. Record what's already in it as a pour.
- A movement can be entered at any later time, but not dated over 5 minutes ahead of the server.
- If two movements of one bin have the same time, the second is refused until it has its own.
- A batch weighs the sum of its draws, so every ingredient has to pass through a recorded bin.
- A draw or a transfer of more than a bin's balance is accepted, and leaves a balance of zero. The
  excess counts toward upper limits, and not toward lower ones. It's a shortfall once, and isn't
  carried on to the bin's next movement. A transfer's destination gets its whole weight.
- A pour that exceeds its lot and is also at the time of another of its bin's movements is refused
  for its time, and isn't in `refused_pours`. Nor is a replacement that exceeds its lot.
- `refused_pours` is in order of `at`, `bin` and `grams`. A repeat is listed once, with its first
  sender as `recorded_by`, whether it was refused before or after the withdrawal.
- A refused pour is listed again if the pour that took its place is voided. Nothing else dismisses
  one, even if it was only mistyped.
- A delivery note has each batch once. A shipment's date is shown, and affects no result or rework.
- A request that breaks several rules gets the error for one of them.

### Correcting
- A draw that its batch's shipments or reworks need can be replaced, but not voided. An operator
  gets 409 for that too, even if the draw could also have carried a withdrawn lot.
- An operator's 15 minutes go by the database's clock, and include their last instant.
- An operator's cleanout at the time of another of its bin's movements is judged as if it came just
  after that. So it gets 403 if it would need a manager, and otherwise 409, as a manager's does.

### Reports
- A withdrawal can't be undone. No report is stored, so later records show in the next one. A report
  for a lot that isn't withdrawn is 404.
- A batch with no draws is in no report, and so isn't called clear.
- Each draw, transfer and rework counts in full toward an upper limit, up to all that was poured of
  the lot. If only 10 g of it went into this bin and more went elsewhere, a batch of three draws has
  a limit of 30 g, and two reworks of a batch with a limit of 10 g add 20 g to their bin's.
- A rework's limit is the lesser of its weight and its batch's limit. A rework lowers no shipment's
  limit, and a shipment lowers no rework's.
- A shipment counts toward its customer's certainly affected grams if its batch is certainly
  affected, even though those particular jars may have none of the lot.
- An extra cleanout goes just after any movement at the same time. It discards the bin's balance,
  and later draws and reworks keep their weights, with any shortfall made up from other material.
- An extra cleanout can turn a possibly affected batch into a certainly affected one, by throwing
  away what would have diluted the lot. That isn't widening: no more is recalled, and no upper limit
  rises.
- An extra cleanout lists a batch even if only its `search_cut_short` would differ.
