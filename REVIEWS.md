# Reviews

## 2027-01-09, of fd602b6

### Bugs
Both are wrong lower limits, given with no warning. No batch was wrongly called clear, and no upper
limit was wrong.

They use this *run of N batches*, with lot P1 withdrawn and each step later than the last:
- Pour 28,000 g of P0 into a silo and 8,000 g into a hopper.
- Pour N × 40,000 g of P1 into the silo and 120,000 g into the hopper.
- For each batch, 40 times: transfer 1,000 g from the silo to the hopper, and draw 1,000 g from that.

The two bins only ever had 36,000 g of other material, and a batch weighs 40,000 g. So every batch
is certainly affected, with `at_least_grams` of 4,000.

**1. One run spoils the answers for a short run in other bins, and an extra cleanout takes the credit
for mending them.**
- Input: a run of 600 batches (B1 to B600) through bins S and H, and later a run of 100 (C1 to C100)
  through S2 and H2. Nothing passes between the two pairs. All of it went through `POST /movements`.
- Right answer: C1 to C100 are certainly affected, as they're reported before the B run is entered.
  NOTES.md's rule 5 excepts only batches "late in a very long run", and README.md only "later batches
  of that run". A cleanout of H can change no C batch, since no path leads from H to one.
- What it did: `GET /recalls/P1/batches` called C8 to C100 `possibly_affected`, with `at_least_grams`
  of 0. `GET /recalls/P1/extra-cleanout?bin=H&at=…`, at the time of B1's first draw, listed those 93
  as batches that the cleanout would change, as from possibly to certainly affected.

**2. Certainly affected batches are called possibly affected far sooner than README.md says.**
- Input: the run of 600 batches.
- Right answer: all 600 are certainly affected. README.md puts the search's cap at "more than about
  3,000 batches", and says nothing of how many draws they have.
- What it did: B578 to B600 were `possibly_affected`, with `at_least_grams` of 0. With 200 draws a
  batch and five times the weights poured, that began at the 162nd. It needs no linked bins, either.
  Pour 500 kg of P0 and then 20 t of P1 into one bin, and draw 20 batches of 2,000 × 500 g. Each has
  at least 500 kg of P1, but the last 8 were possibly affected. (These two plants were loaded by SQL.)

### For the owner to decide
README.md or NOTES.md names each of these, and I saw each happen.
- **An operator's void can take a bin off the suspect list with no cleanout.** With P1 withdrawn, Ana
  pours 25,000 g of it into A, and voids that before any draw: 204, and A is no longer suspect. A batch
  that's then drawn from A is clear, and the summary shows only more `unpoured_grams`. That's right if
  the pour never happened, but it's on her word alone. Should it need a manager?
- **An operator's void can lower the stock to be found.** Ana's void of a 30,000 g draw for a recalled
  batch got 204, since the batch's upper limit stayed the same. `on_hand_grams` fell from 50,000 to
  20,000.
- **An operator can't take back a slip that put a batch in a recall,** though the ticket says "of any
  kind". That's the open question in NOTES.md. Her void of a 100 g draw from the wrong bin got 403.
- **A draw that's dated too early leaves its batch clear.** After a withdrawal, an operator's draw
  dated before the lot's pour got 201. It showed in the summary's `shortfalls`, as its bin was empty
  then, but the batch list has no such warning.
- **No reply says that the search for lower limits reached its cap.** So even within README.md's
  figures, a manager can't tell which "possibly affected" batches may really be certain.

### Tried, with nothing found
- 627 drawn plants of up to six bins and about 170 movements, against a model of my own with a
  separate maximum flow for each batch. It compared both limits, suspect bins, customers' limits and
  extra cleanouts, with ties, reworks, and operators' late records and about 10,000 of their voids.
- Odd times (offsets, leap seconds, nanoseconds, far years), numbers, text, repeated and unknown
  fields, paging by one, and a void just inside and just outside the 15 minutes.
- No token, a wrong one, an ended one, and an operator's on each manager's route.
- Sixteen callers at once on two servers: overfilling a lot or a batch, one moment in one bin, one
  idempotency key, and voids against replacements. Also 32 operators recording at once.
- Killing the server four times while eight callers retried: each movement was stored just once.
- slow/million_movements.sh, and an operator's void with 1,000 withdrawn lots in a bin of 100,000
  draws (2 s). I didn't reach the 5xx that README.md describes for such a void, or a report's 2 GB.
