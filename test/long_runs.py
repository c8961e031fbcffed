#!/usr/bin/env python3
"""Runs the built server on long runs of one lot, where the search for lower limits works hardest.

Set RUNS for a larger plant than the default, as slow/million_movements.sh does.
"""
import os
import time

from harness import add_lot, batches_of, call, insert_unchecked, serving, withdraw

RUNS = int(os.environ.get("RUNS", 5))


def add_run(name, lot, year, batches, draws=40, is_at_once=False):
    """The silo and the hopper only ever have 900 g of other material for each draw of a batch, and
    a draw is 1,000 g. Batches are packed in turn, or else all at once."""
    silo, hopper = f"{name}-SILO", f"{name}-HOPPER"
    number = f"n % {batches}" if is_at_once else f"n / {draws}"
    insert_unchecked(f"""
        create temp view scoop as
          select '{name}' || {number} + 1 as batch,
            timestamptz '{year}-01-03Z' + n * interval '2 s' as at
          from generate_series(0, {batches * draws - 1}) n;
        insert into bin values ('{silo}', 'Bin'), ('{hopper}', 'Bin');
        insert into batch select distinct batch, 'Rub' from scoop;
        insert into movement (at, kind, lot, from_bin, to_bin, batch, grams, recorded_by)
          values (timestamptz '{year}-01-01Z', 'pour', 'P0', null, '{silo}', null, {700 * draws}, 1),
            ('{year}-01-01Z', 'pour', 'P0', null, '{hopper}', null, {200 * draws}, 1),
            ('{year}-01-02Z', 'pour', '{lot}', null, '{silo}', null, {1000 * draws * batches}, 1),
            ('{year}-01-02Z', 'pour', '{lot}', null, '{hopper}', null, {3000 * draws}, 1)
          union all select at, 'transfer', null, '{silo}', '{hopper}', null, 1000, 1 from scoop
          union all select at + '1 s', 'draw', null, '{hopper}', null, batch, 1000, 1 from scoop
        """)


def check_certain(found, name, batches, least):
    for n in range(1, batches + 1):
        batch = found[f"{name}{n}"]
        assert (batch["status"], batch["at_least_grams"]) == ("certainly_affected", least), batch
        assert "search_cut_short" not in batch


def check_two_runs():
    """Nothing passes between the two pairs of bins."""
    add_lot("P1")
    withdraw("P1")
    add_run("C", "P1", 2011, batches=100)
    check_certain(batches_of("P1"), "C", 100, least=4000)
    add_run("B", "P1", 2010, batches=600)
    found = batches_of("P1")
    check_certain(found, "C", 100, least=4000)
    check_certain(found, "B", 600, least=4000)
    assert call("/recalls/P1")["batches_cut_short"] == 0

    tried = call("/recalls/P1/extra-cleanout?bin=B-HOPPER&at=2010-01-03T00:00:01Z")
    assert tried["batches"] and all(each["batch"].startswith("B") for each in tried["batches"])


def check_more_draws():
    add_lot("P2")
    withdraw("P2")
    add_run("D", "P2", 2012, batches=600, draws=200)
    add_run("E", "P2", 2013, batches=100)
    found = batches_of("P2")
    check_certain(found, "E", 100, least=4000)
    check_certain(found, "D", 600, least=20_000)
    assert call("/recalls/P2")["batches_cut_short"] == 0


def check_one_bin():
    """Each batch is 2,000 draws of 500 g, and the bin only ever has 500 kg of other material."""
    add_lot("P3")
    withdraw("P3")
    insert_unchecked("""
        insert into bin values ('VAT', 'Bin');
        insert into batch select 'F' || n, 'Rub' from generate_series(1, 20) n;
        insert into movement (at, kind, lot, from_bin, to_bin, batch, grams, recorded_by)
          values (timestamptz '2014-01-01Z', 'pour', 'P0', null, 'VAT', null, 500000, 1),
            ('2014-01-02Z', 'pour', 'P3', null, 'VAT', null, 20000000, 1)
          union all select timestamptz '2014-01-03Z' + n * interval '1 s', 'draw', null, 'VAT', null,
            'F' || n / 2000 + 1, 500, 1 from generate_series(0, 39999) n
        """)
    check_certain(batches_of("P3"), "F", 20, least=500_000)
    assert call("/recalls/P3")["batches_cut_short"] == 0


def check_cut_short():
    """When batches are packed at once, each one's search goes back to the start."""
    add_lot("P4")
    withdraw("P4")
    add_run("G", "P4", 2015, batches=1000, draws=2, is_at_once=True)
    add_run("H", "P4", 2016, batches=80, is_at_once=True)
    found = batches_of("P4")
    check_certain(found, "H", 80, least=4000)
    check_certain(found, "G", 100, least=200)
    marked = {code for code, each in found.items() if each.get("search_cut_short") is True}
    assert "G1000" in marked and call("/recalls/P4")["batches_cut_short"] == len(marked)
    for code in (f"G{n}" for n in range(1, 1001)):
        least = found[code]["at_least_grams"]
        assert 0 <= least <= 200 if code in marked else least == 200

    changes = call("/recalls/P4/extra-cleanout?bin=G-HOPPER&at=2015-01-02T12:00:00Z")["batches"]
    assert any(each["batch"] in marked for each in changes)
    for each in changes:
        assert each["batch"].startswith("G")
        assert each["as_recorded"].get("search_cut_short", False) == (each["batch"] in marked)


def check_many_runs():
    """The slowest plant is one of many separate runs, where each uses up its effort."""
    add_lot("P5")
    withdraw("P5")
    for n in range(RUNS):
        add_run(f"R{n}X", "P5", 2017, batches=250, draws=10, is_at_once=True)
    began = time.monotonic()
    found = batches_of("P5")
    assert time.monotonic() - began < 60
    for n in range(RUNS):
        check_certain(found, f"R{n}X", 100, least=1000)
    assert call("/recalls/P5/extra-cleanout?bin=R0X-HOPPER&at=2017-01-02T12:00:00Z")["batches"]


with serving():
    add_lot("P0")
    check_two_runs()
    check_one_bin()
    check_cut_short()
    check_more_draws()
    check_many_runs()
