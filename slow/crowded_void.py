#!/usr/bin/env python3
"""An operator takes back slips on a plant of millions of movements, while another is recording."""
import contextlib
import threading
import time
from concurrent.futures import ThreadPoolExecutor
from datetime import datetime, timedelta

from harness import (
    add_batch, add_bin, add_lot, add_operator, draw, insert_unchecked, pour, record, serving,
    status_of, void, withdraw,
)
from large_plant import PLANT

# A silo feeds a hopper, and neither is ever cleaned out.
TRANSFERS = """
insert into bin values ('SILO', 'Bin'), ('HOPPER', 'Bin');
insert into movement (at, kind, from_bin, to_bin, grams, recorded_by)
  select timestamptz '2021-01-01Z' + n * interval '1 s', 'transfer', 'SILO', 'HOPPER', 1, 1
  from generate_series(1, 2500000) n;
analyze movement
"""


@contextlib.contextmanager
def pouring_each_second(day, operator):
    """Each pour has to get 201."""
    is_over = threading.Event()

    def keep_pouring():
        at = datetime(2026, 1, day)
        while not is_over.is_set():
            at += timedelta(seconds=1)
            record(at, pour("OTHER", "Y", 1), operator)
            is_over.wait(1)

    with ThreadPoolExecutor() as pool:
        pours = pool.submit(keep_pouring)
        try:
            yield
        finally:
            is_over.set()
        pours.result()


def check_slip(at, bin, operator):
    slip = record(at, draw(bin, "NEW", 100), operator)
    began = time.monotonic()
    assert status_of(void, slip, operator) == 204, (at, bin)
    assert time.monotonic() - began < 10, (at, bin)


with serving():
    insert_unchecked(PLANT)
    withdraw("EARLY")
    for bin in ["X", "Y"]:
        add_bin(bin)
    add_batch("NEW")
    add_lot("OTHER", grams=1000)
    ana, ben = add_operator(), add_operator()
    with pouring_each_second(1, ben):
        check_slip("2006-05-04T09:00:00Z", "X", ana)
        check_slip("2026-05-04T09:00:00Z", "X", ana)

    insert_unchecked(TRANSFERS)
    with pouring_each_second(2, ben):
        for bin in ["X", "S1", "H1", "HOPPER"]:
            check_slip("2026-05-04T09:00:00Z", bin, ana)
