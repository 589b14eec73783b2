#!/usr/bin/env python3
"""Ranks a full backlog from a device that's newer than the table's statistics.

Postgres then expects that device to have one row, and may join on that belief in quadratic time.
This needs a database of its own, and a real clock.
"""
import sys
import time

sys.dont_write_bytecode = True
from service import (ADMIN, LONG_NOTES, add_device, call, hold_all, inspection, running, sql, statuses,
                     tap, upload, village)


def seconds_to_rank_a_new_backlog():
    device, token = add_device()
    records = []
    for n in range(10000):
        records += [tap(f"t{n}", "v", "s", f"A{n}"), inspection(f"i{n}", f"t{n}", notes=LONG_NOTES)]
    hold_all(token, records)

    # Each connection has its own plans, so one quick answer would show little.
    started = time.monotonic()
    for _ in range(5):
        best = call(ADMIN, "GET", f"/repairs?device_id={device}")["items"]
        assert [(each["temp_id"], each["frees"], each["blocks"]) for each in best] == [
            ("s", 1, 20000), ("v", 1, 20000)]
    return (time.monotonic() - started) / 5


with running(copies=1):
    sql("alter table record set (autovacuum_enabled = false)")
    with_none = seconds_to_rank_a_new_backlog()

sql("delete from record")
sql("vacuum full record")
with running(copies=1):
    villages = [village(f"v{n}") for n in range(5000)]
    assert statuses(upload(add_device()[1], villages)) == ["accepted"] * 5000
    sql("analyze record")
    with_stale = seconds_to_rank_a_new_backlog()

# A quadratic plan takes over 40 times as long, which leaves room for a busy machine.
print(f"{with_none:.2f} s with no statistics, and {with_stale:.2f} s with stale ones")
assert with_stale < 10 * with_none, "ranking is slow for a device that's newer than the statistics"
