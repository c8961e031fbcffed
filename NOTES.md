# Notes

## Open questions
1. **May a calculated balance lower an upper limit?** The spec says that a balance of zero doesn't
   clear a bin, and gives no figure for what can stay behind. So no balance lowers a limit: until
   a cleanout, all of the lot that could have entered a bin could still be in it. If 90 kg of a
   100 kg lot were drawn before a top-up, a later 50 kg draw has a limit of 50 kg, and not 10 kg.
   A trusted figure for each bin's residue would allow tighter limits.
2. **What is "certainly affected"?** Here, that by the recorded weights there wasn't enough other
   material in the bin to fill the draw. Nothing is assumed about mixing or about what leaves first.
3. **What does a batch weigh?** Here, the sum of its draws. So every ingredient has to pass through
   a recorded bin, and no more can be shipped than was drawn.
4. **Is a finished batch ever poured back into a bin?** The spec lists no such movement, so there
   is none. Entering rework as a new lot would hide the lots that are in it.
5. **Which came first, if two movements of one bin have the same time?** A guess could clear a batch
   wrongly, so the second is refused until it's given a time of its own.

## Rules that must always hold
1. A batch is called clear only when no path in time order connects it to the lot, in whatever
   order the records were entered.
2. A bin stays suspect until a recorded cleanout, even if its calculated balance reaches zero.
3. No batch, shipment or customer has more of the lot than its upper limit says.
4. No upper limit exceeds the batch's weight or the lot's.
5. A batch is called certainly affected only if it can't have missed the lot.
6. Trying an extra cleanout never widens the recall, and changes no record.
7. A movement or a shipment that was accepted is never lost, rewritten or counted twice.
