# Reviews

## 2027-01-09, of fd602b6

### Bugs
Both are wrong lower limits, given with no warning. No batch was wrongly called clear, and no upper
limit was wrong.

They use this *run of N batches*, with lot P1 withdrawn and each step later than the last:
- Pour 28,000 g of P0 into a silo and 8,000 g into a hopper.
- Pour N × 40,000 g of P1 into the silo and 120,000 g into the hopper.
- For each batch, 40 times: transfer 1,000 g from the silo to the hopper, and draw 1,000 g from that.

The two bins only ever had 36,000 g of other material, and a batch weighs 40,000 g. So every batch
is certainly affected, with `at_least_grams` of 4,000.

**1. One run spoils the answers for a short run in other bins, and an extra cleanout takes the credit
for mending them.**
- Input: a run of 600 batches (B1 to B600) through bins S and H, and later a run of 100 (C1 to C100)
  through S2 and H2. Nothing passes between the two pairs. All of it went through `POST /movements`.
- Right answer: C1 to C100 are certainly affected, as they're reported before the B run is entered.
  NOTES.md's rule 5 excepts only batches "late in a very long run", and README.md only "later batches
  of that run". A cleanout of H can change no C batch, since no path leads from H to one.
- What it did: `GET /recalls/P1/batches` called C8 to C100 `possibly_affected`, with `at_least_grams`
  of 0. `GET /recalls/P1/extra-cleanout?bin=H&at=…`, at the time of B1's first draw, listed those 93
  as batches that the cleanout would change, as from possibly to certainly affected.

**2. Certainly affected batches are called possibly affected far sooner than README.md says.**
- Input: the run of 600 batches.
- Right answer: all 600 are certainly affected. README.md puts the search's cap at "more than about
  3,000 batches", and says nothing of how many draws they have.
- What it did: B578 to B600 were `possibly_affected`, with `at_least_grams` of 0. With 200 draws a
  batch and five times the weights poured, that began at the 162nd. It needs no linked bins, either.
  Pour 500 kg of P0 and then 20 t of P1 into one bin, and draw 20 batches of 2,000 × 500 g. Each has
  at least 500 kg of P1, but the last 8 were possibly affected. (These two plants were loaded by SQL.)

### For the owner to decide
README.md or NOTES.md names each of these, and I saw each happen.
- **An operator's void can take a bin off the suspect list with no cleanout.** With P1 withdrawn, Ana
  pours 25,000 g of it into A, and voids that before any draw: 204, and A is no longer suspect. A batch
  that's then drawn from A is clear, and the summary shows only more `unpoured_grams`. That's right if
  the pour never happened, but it's on her word alone. Should it need a manager?
- **An operator's void can lower the stock to be found.** Ana's void of a 30,000 g draw for a recalled
  batch got 204, since the batch's upper limit stayed the same. `on_hand_grams` fell from 50,000 to
  20,000.
- **An operator can't take back a slip that put a batch in a recall,** though the ticket says "of any
  kind". That's the open question in NOTES.md. Her void of a 100 g draw from the wrong bin got 403.
- **A draw that's dated too early leaves its batch clear.** After a withdrawal, an operator's draw
  dated before the lot's pour got 201. It showed in the summary's `shortfalls`, as its bin was empty
  then, but the batch list has no such warning.
- **No reply says that the search for lower limits reached its cap.** So even within README.md's
  figures, a manager can't tell which "possibly affected" batches may really be certain.

### Tried, with nothing found
- 627 drawn plants of up to six bins and about 170 movements, against a model of my own with a
  separate maximum flow for each batch. It compared both limits, suspect bins, customers' limits and
  extra cleanouts, with ties, reworks, and operators' late records and about 10,000 of their voids.
- Odd times (offsets, leap seconds, nanoseconds, far years), numbers, text, repeated and unknown
  fields, paging by one, and a void just inside and just outside the 15 minutes.
- No token, a wrong one, an ended one, and an operator's on each manager's route.
- Sixteen callers at once on two servers: overfilling a lot or a batch, one moment in one bin, one
  idempotency key, and voids against replacements. Also 32 operators recording at once.
- Killing the server four times while eight callers retried: each movement was stored just once.
- slow/million_movements.sh, and an operator's void with 1,000 withdrawn lots in a bin of 100,000
  draws (2 s). I didn't reach the 5xx that README.md describes for such a void, or a report's 2 GB.

## 2027-01-09, a second review, of 9f187b8
The code is the same as above, so that review's bugs and questions are still open. This one looked
where it didn't. No report gave a wrong answer for the records that it had, and nothing was lost.

### Bugs
**3. On a very large plant, an operator can't take back a slip while anyone else is recording.**
- Input: `PLANT` from test/large_plant.py, loaded by SQL with 500,000 rounds, which is 2.1 million
  movements. Only EARLY is withdrawn. Register new bins X and Y, a batch and a lot. Ben pours that
  lot into Y once a second. Ana records a draw of 100 g from X for that batch, with the year mistyped
  as 2006, and voids it at once.
- Right answer: 204. It's her own movement, it's seconds old, and no withdrawn lot reaches it. The
  5xx that README.md describes is for lots that reach the movement and take over 3 s to follow.
- What it did: 503 "it can't be done now" after 26 to 30 s, in four tries of four. The draw still
  counted. Once Ben stopped, the same request got 204 in 3 s. A manager's void got 204 at once.
- A slip with the right date failed in the same way with 4.2 million movements, and with 3 million
  on a plant where half were transfers. There, one other record every 3 s was enough to fail the
  misdated one. With 1 and 1.6 million movements, each such void got 204 within 7 s.

### For the owner to decide
README.md or NOTES.md names each of these, and I saw each happen.
- **A refused pour leaves its batches clear, with no warning.** P1 is registered as 25,000 g, but two
  such sacks came. The second one's pour into H gets 409, and only a manager can correct the weight.
  H also has 50,000 g of P2, and a draw of 40,000 g from it was clear, with no `shortfalls` and
  `unpoured_grams` of 0. Should a summary show refused records?
- **So does a draw that's refused for following a rework.** B1 is drawn from a clean bin and partly
  reworked, and its packing goes on from a bin of P1. That draw gets 409. Unless it's entered under a
  new code, B1 is clear and its customer isn't listed. If the jars say B1, a new code won't find them.
- **Nothing warns an operator about a withdrawn lot.** After P1's withdrawal, Ana's pour of it and her
  shipment of a certainly affected batch each got a plain 201. She can't read `GET /recalls`.
- **An operator's late cleanout needs no manager if she enters it before the draws.** A has P1, which
  is withdrawn, and was topped up at 02:00. She records a cleanout at 01:00 and then a draw at 03:00.
  Both got 201, the batch was clear, and A was no longer suspect.
- **An operator's late pour can make a certainly affected batch only possibly affected.** A pour of
  20,000 g of P2, dated before B1's draw, took a customer's `certainly_affected_grams` from 20,000 to 0.
- **One manager can act under another's name.** One issued a token for another's account, and used it
  to void the withdrawn lot's pour. That cleared the recall, and `voided_by` named the other manager.
- **A plant can outgrow its reports, and no record can be archived.** With 4.2 million movements, an
  extra cleanout got 507 for needing over 2 GB. The other reports still worked, in 11 to 15 s and 1.8 GB.
- **Many withdrawn lots in one bin can stop an operator's void on a small plant.** With 100,000 draws
  from that bin, voiding an earlier transfer out of it got a 5xx with 500 lots withdrawn. With 300 it
  did so while Ben was recording. Nothing changed, but the error doesn't say to ask a manager.

### Tried, with nothing found
- Upgrades from 662aa5c, which had no rework, and from cae0d85, with two new copies starting at once.
  Records, reports, tokens and idempotency keys carried over, and 662aa5c then refused to start.
- A dump and restore, onto a database with another time zone and date style. The replies were the
  same, and pours and shipments that were too heavy were still refused.
- Codes that look like something else (`NULL`, `TRUE`, `007`, `1E5`, `A..B`) in paths, filters, pages
  and both of the checks on operators. Shipments' dates from year 0 to 10000, and the longest names
  and reasons. A reason of one space is accepted.
- Replacing a movement with another kind or batch, against shipments and reworks. One idempotency key
  used by two accounts, and for two movements' voids.
- Cutting the server's database connections 37 times while six callers retried pours, voids and
  replacements. Each was stored just once.
- The speed of reports on up to 3 million movements of five-ingredient batches. Twelve at once on a
  million, while six operators recorded, all got 200. Of 24 at once, two got 503.
- An operator's late cleanout while others recorded, on up to 4.2 million movements (8 s at most).
