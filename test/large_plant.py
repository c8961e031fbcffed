#!/usr/bin/env python3
"""Runs the built server on a long history, checks each report's figures, and prints its time.

Each round is a pour, a transfer, two draws and two shipments, and every tenth ends in a cleanout
of both its bins. One lot is then reworked over and over, and another has as many rounds with no
cleanout. Set ROUNDS for a larger plant than the default, as slow/million_movements.sh does.

The checks share one database, so their order matters. `main` says how.
"""
import os
import random
import subprocess
import time
from concurrent.futures import ThreadPoolExecutor
from datetime import datetime, timedelta

from harness import (
    add_batch, add_bin, add_lot, add_operator, batches_of, call, cleanout, draw, insert, pour,
    record, rework, serving, status_of, transfer, void, withdraw,
)

ROUNDS = int(os.environ.get("ROUNDS", 25_000))
GENERATIONS = ROUNDS // 50

# The rows go straight into the tables, since that is much faster. The rules still check them.
# A round's line, which is a pair of bins, changes every ten rounds.
PLANT = f"""
create temp view round as
  select n, n / 10 % 20 as line, timestamptz '2010-01-01Z' + n * interval '10 minutes' as at
  from generate_series(0, {ROUNDS - 1}) n;
insert into bin select kind || n, 'Bin' from generate_series(0, 19) n, unnest('{{S,H}}'::text[]) kind;
insert into customer select 'C' || n, 'Shop' from generate_series(0, 499) n;
insert into lot values ('EARLY', 'paprika', 'Vega', 1000), ('REST', 'paprika', 'Vega', 1000000000);
insert into batch select 'B' || n, 'Rub' from round;
insert into movement (at, kind, lot, from_bin, to_bin, batch, grams, recorded_by)
  select at, 'pour', case when n = 13 then 'EARLY' else 'REST' end, null, 'S' || line, null, 1000, 1
    from round
  union all select at + '1 min', 'transfer', null, 'S' || line, 'H' || line, null, 1000, 1 from round
  union all select at + '2 min', 'draw', null, 'H' || line, null, 'B' || n, 600, 1 from round
  union all select at + '3 min', 'draw', null, 'H' || line, null, 'B' || n, 400, 1 from round
  union all select at + '4 min', 'cleanout', null, kind || line, null, null, null, 1
    from round, unnest('{{S,H}}'::text[]) kind where n % 10 = 9;
insert into shipment (note, customer, batch, grams, shipped_on, recorded_by)
  select 'N' || half, 'C' || (2 * n + half) % 500, 'B' || n, 500, at::date, 1
  from round, generate_series(0, 1) half;
analyze bin, lot, batch, customer, movement, shipment;
"""

# Either bin could keep its other material for any batch.
LONG_RUN = f"""
create temp view round as
  select n, timestamptz '2009-01-01Z' + n * interval '1 minute' as at
  from generate_series(0, {ROUNDS - 1}) n;
insert into bin values ('SILO', 'Bin'), ('HOPPER', 'Bin');
insert into lot values ('LONG', 'salt', 'Vega', 1000000000);
insert into batch select 'LONG' || n, 'Rub' from round;
insert into movement (at, kind, lot, from_bin, to_bin, batch, grams, recorded_by)
  values (timestamptz '2008-01-01Z', 'pour', 'REST', null, 'SILO', null, 700, 1),
    ('2008-01-01Z', 'pour', 'REST', null, 'HOPPER', null, 200, 1),
    ('2008-01-02Z', 'pour', 'LONG', null, 'SILO', null, {ROUNDS * 1000}, 1),
    ('2008-01-02Z', 'pour', 'LONG', null, 'HOPPER', null, 3000, 1)
  union all select at, 'transfer', null, 'SILO', 'HOPPER', null, 1000, 1 from round
  union all select at + '1 s', 'draw', null, 'HOPPER', null, 'LONG' || n, 500, 1 from round
  union all select at + '2 s', 'draw', null, 'HOPPER', null, 'LONG' || n, 500, 1 from round;
"""

# The first batch has 900 g of the lot and 100 g of another. Each batch is reworked whole, in two
# halves, into a clean bin that the next is drawn from.
REWORKS = f"""
create temp view generation as
  select n, timestamptz '2020-01-01Z' + n * interval '1 minute' as at
  from generate_series(0, {GENERATIONS}) n;
insert into bin values ('MIXER', 'Bin');
insert into lot values ('AGAIN', 'salt', 'Vega', 900), ('FILLER', 'salt', 'Vega', 100);
insert into batch select 'G' || n, 'Rub' from generation;
insert into movement (at, kind, lot, from_bin, to_bin, batch, grams, recorded_by)
  values (timestamptz '2019-01-01Z', 'pour', 'AGAIN', null, 'MIXER', null, 900, 1),
    ('2019-01-02Z', 'pour', 'FILLER', null, 'MIXER', null, 100, 1)
  union all select at, 'draw', null, 'MIXER', null, 'G' || n, 1000, 1 from generation
  union all select at + '1 s', 'cleanout', null, 'MIXER', null, null, null, 1 from generation
  union all select at + half, 'rework', null, null, 'MIXER', 'G' || n, 500, 1
    from generation, unnest('{{10 s,20 s}}'::interval[]) half where n < {GENERATIONS};
"""

# A thousand small lots went into one bin, and all are withdrawn. A hundred followed its cleanout.
MANY_RECALLS = """
insert into bin values ('VAT', 'Bin'), ('TUB', 'Bin');
insert into batch values ('BLEND', 'Rub');
insert into lot select 'V' || n, 'salt', 'Vega', 10 from generate_series(1, 1000) n;
insert into movement (at, kind, lot, to_bin, grams, recorded_by)
  select timestamptz '2005-01-01Z' + n * interval '1 s', 'pour', 'V' || n, 'VAT', 10, 1
  from generate_series(1, 1000) n;
insert into movement (at, kind, from_bin, recorded_by)
  values (timestamptz '2005-01-01Z' + interval '900.5 s', 'cleanout', 'VAT', 1);
insert into recall (lot, reason, recorded_by)
  select 'V' || n, 'Lead', 1 from generate_series(1, 1000) n;
"""


def status_during(widen, bin, narrow):
    """Holds `narrow` after its check, by locking its bin's row, until `widen` has committed."""
    command = ["psql", "-qXAt", os.environ["DATABASE_URL"]]
    pipes = {"stdin": subprocess.PIPE, "stdout": subprocess.PIPE, "text": True}
    with ThreadPoolExecutor() as pool:
        with subprocess.Popen(command, **pipes) as session:
            def ask(statement):
                print(statement, file=session.stdin, flush=True)
                return session.stdout.readline().strip()

            ask(f"begin; select code from bin where code = '{bin}' for no key update;")
            status = pool.submit(narrow)
            while ask("select count(*) from pg_locks where not granted and "
                      "pg_backend_pid() = any(pg_blocking_pids(pid));") == "0":
                assert not status.done()
                time.sleep(0.01)
            widen()
        return status.result()


def tables_read_whole():
    """Postgres marks a whole table or index as read once a transaction has read some 30 pages."""
    return subprocess.run(
        ["psql", "-qXAt", os.environ["DATABASE_URL"], "-c", """
            select distinct relation::regclass from pg_locks
            where mode = 'SIReadLock' and locktype = 'relation'
              and pid in (select pid from pg_locks where not granted)
            """],
        capture_output=True, text=True, check=True,
    ).stdout.split()


def check_narrow_recall():
    """The lot went into round 13, and its bins were next cleaned out after round 19."""
    summary = call("/recalls/EARLY")
    assert summary["shortfalls"] == []
    assert summary["totals"] == {
        "certainly_affected": {"batches": 1, "grams": 1000},
        "possibly_affected": {"batches": 6, "grams": 6000},
        "clear": {"batches": ROUNDS - 7, "grams": (ROUNDS - 7) * 1000},
    }
    assert len(call("/recalls/EARLY/customers")["items"]) == 14

    # After round 15, the other bin of the pair would have kept the lot going.
    tried = call("/recalls/EARLY/extra-cleanout?bin=S1&at=2010-01-01T02:33:00Z")
    assert tried["with_cleanout"] == tried["as_recorded"]

    # Right after its pour, all of it would have been thrown away.
    tried = call("/recalls/EARLY/extra-cleanout?bin=S1&at=2010-01-01T02:10:00Z")
    assert tried["discarded_grams"] == 1000 and tried["with_cleanout"]["clear"]["batches"] == ROUNDS


def check_little_is_read(operator):
    """A check that reads the history at large takes longer as that grows, until it loses to every
    other write. These records are in the middle of runs from all through the plant's life."""
    def reading_little(bin, request):
        def look():
            assert not [name for name in tables_read_whole() if name.startswith("movement")]

        return status_during(look, bin, request)

    draws = random.Random(1)
    for n in [5, ROUNDS - 5] + [draws.randrange(2, ROUNDS // 10) * 10 + 5 for _ in range(4)]:
        at = datetime(2010, 1, 1) + timedelta(minutes=10 * n, seconds=270)
        silo, hopper = f"S{n // 10 % 20}", f"H{n // 10 % 20}"
        spare = draw(hopper, f"B{n}", 1)
        unshipped = record(at - timedelta(seconds=10), spare, operator)  # The rework needs this.
        for slip in [spare, rework(f"B{n}", hopper, 1), transfer(hopper, silo, 1)]:
            id = record(at, slip, operator)
            assert reading_little(hopper, lambda: status_of(void, id, operator)) == 204

        cleaned = reading_little(hopper, lambda: record(at, cleanout(hopper), operator))
        for id in [cleaned, unshipped]:
            assert status_of(void, id, operator) == 204


def check_widest_recall():
    """All but one batch are made of this lot."""
    assert len(call("/recalls/REST/batches?status=certainly_affected")["items"]) == ROUNDS - 1
    customers = call("/recalls/REST/customers")["items"]
    assert sum(each["certainly_affected_grams"] for each in customers) == (ROUNDS - 1) * 1000
    assert sum(len(each["shipments"]) for each in customers) == 2 * ROUNDS


def check_recording():
    """A record that's years late is taken, and shows in the next report."""
    record("2010-01-01T00:05:00Z", pour("REST", "S0", 1))
    assert call("/recalls/REST")["poured_grams"] == (ROUNDS - 1) * 1000 + 1
    assert len(call("/movements?bin=S0")["items"]) == 500


def check_late_cleanouts(operator):
    """In the last run of rounds, only a cleanout that would clear a batch needs a manager."""
    def clean_hopper(n, seconds):
        at = datetime(2010, 1, 1) + timedelta(minutes=10 * n, seconds=seconds)
        return status_of(record, at, cleanout(f"H{n // 10 % 20}"), operator)

    last_run = (ROUNDS - 1) // 10 * 10
    assert clean_hopper(last_run, 90) == 403  # between its first transfer and the draws
    assert clean_hopper(last_run, 30) == 201  # before that transfer
    assert clean_hopper(ROUNDS - 1, 210) == 201  # after its last draw


def check_shortfalls():
    """With a cleanout before each round's transfer, every one of those is short."""
    insert("""
        insert into movement (at, kind, from_bin, recorded_by)
          select at - interval '20 s', 'cleanout', from_bin, 1 from movement where kind = 'transfer'
        """)
    shortfalls = call("/recalls/EARLY")["shortfalls"]
    assert len(shortfalls) == ROUNDS and all(each["short_grams"] == 1000 for each in shortfalls)
    assert [each["at"] for each in shortfalls] == sorted(each["at"] for each in shortfalls)


def check_racing_cleanouts(operator):
    """Writes to small tables conflict by chance, so only large ones show that these are made to."""
    def on(day):
        return f"2010-{day}T00:00:05Z"

    for bin in ["T1", "T2", "T3"]:
        add_bin(bin)
    add_lot("RACE", grams=10)
    add_batch("RACE")
    withdraw("RACE")
    record(on("01-05"), pour("RACE", "T1", 10))
    record(on("02-05"), transfer("T2", "T3", 5))
    wrong = record(on("02-20"), cleanout("T1"))
    for bin in ["T1", "T3"]:
        record(on("04-05"), draw(bin, "RACE", 5))

    # These keep the rows above off the index pages that a new cleanout writes to.
    insert("""
        insert into bin select 'SPARE' || n, 'Bin' from generate_series(1, 2000) n;
        insert into movement (at, kind, from_bin, recorded_by)
          select timestamptz '2007-01-01Z' + n * interval '1 s', 'cleanout', 'SPARE' || n, 1
          from generate_series(1, 2000) n;
        analyze bin
        """)
    for bin, widen in [
        ("T3", lambda: record(on("01-20"), transfer("T1", "T2", 5))),
        ("T1", lambda: void(wrong)),
    ]:
        narrow = lambda: status_of(record, on("03-05"), cleanout(bin), operator)
        assert status_during(widen, bin, narrow) == 403, bin


def check_reworks(operator):
    """Every batch has all 900 g of the lot."""
    insert(REWORKS)
    withdraw("AGAIN")
    summary = call("/recalls/AGAIN")
    assert [each["at_most_grams"] for each in summary["reworks"]] == [500] * 2 * GENERATIONS
    assert summary["affected_stock"] == {
        "shipped_grams": 0, "reworked_grams": GENERATIONS * 1000, "on_hand_grams": 1000,
    }
    found = batches_of("AGAIN")
    for n in range(GENERATIONS + 1):
        batch = found[f"G{n}"]
        assert batch["at_most_grams"] == 900
        assert batch["at_least_grams"] == 900
    assert call("/recalls/AGAIN/customers")["items"] == []

    tried = call("/recalls/AGAIN/extra-cleanout?bin=MIXER&at=2020-01-01T00:00:30Z")
    assert tried["discarded_grams"] == 1000 and len(tried["batches"]) == GENERATIONS

    last = datetime(2020, 1, 1) + timedelta(minutes=GENERATIONS - 1)
    for seconds, status in [(30, 403), (5, 201)]:  # after the last reworks, and before them
        at = last + timedelta(seconds=seconds)
        assert status_of(record, at, cleanout("MIXER"), operator) == status


def check_long_run():
    """Other material could make up 900 g of any batch."""
    insert(LONG_RUN)
    withdraw("LONG")
    found = batches_of("LONG")
    for n in range(ROUNDS):
        batch = found[f"LONG{n}"]
        assert batch["at_most_grams"] == 1000
        assert batch["at_least_grams"] == 100


def check_slips(operator):
    """A hundred withdrawn lots reach the vat, and none reaches the tub."""
    insert(MANY_RECALLS)
    for year in [2026, 2006]:
        for slip, status in [
            (transfer("VAT", "TUB", 10), 403), (draw("VAT", "BLEND", 10), 403),
            (transfer("TUB", "VAT", 10), 204), (draw("TUB", "BLEND", 10), 204),
        ]:
            id = record(f"{year}-01-01T00:00:00Z", slip, operator)
            assert status_of(void, id, operator) == status
            if status == 403:
                void(id)

    # This carries nothing, until a transfer is recorded while it's being voided.
    slip = record("2026-02-02T00:00:00Z", draw("TUB", "BLEND", 10), operator)
    widen = lambda: record("2026-02-01T00:00:00Z", transfer("VAT", "TUB", 10), operator)
    assert status_during(widen, "TUB", lambda: status_of(void, slip, operator)) == 403


def main():
    insert(PLANT)
    operator = add_operator()

    # REST isn't withdrawn yet, since that would refuse the voids of `check_little_is_read`.
    withdraw("EARLY")
    check_narrow_recall()
    check_little_is_read(operator)

    # These count on the rounds as PLANT left them. `check_shortfalls` goes last, since it adds a
    # cleanout to every round.
    withdraw("REST")
    check_widest_recall()
    check_recording()
    check_late_cleanouts(operator)
    check_shortfalls()

    # Each of these adds bins and batches of its own, which would change the totals above.
    check_racing_cleanouts(operator)
    check_reworks(operator)
    check_long_run()
    check_slips(operator)


if __name__ == "__main__":
    with serving():
        main()
