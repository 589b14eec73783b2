#!/usr/bin/env python3
"""Compares the codes in a full batch's conflicts with those of the largest stored taps."""
import json
import sys

sys.dont_write_bytecode = True
from service import (LONG_NOTES, add_device, call, inspection, running, statuses, system, tap, upload,
                     village)


def a_full_batch_disputes_the_largest_taps():
    _, token = add_device()
    upload(token, [village("v"), system("s", "v")])
    # A list of numbers is the slowest thing to read.
    numbers = b'{"extra":[' + b"0," * 32000 + b"0],"
    for start in range(0, 2500, 50):
        taps = [numbers + json.dumps(tap(f"t{n}", "v", "s", f"C{n}")).encode()[1:] for n in range(start, start + 50)]
        call(token, "POST", "/batches", b'{"records":[' + b",".join(taps) + b"]}")
    records = []
    for n in range(2500):
        records += [tap(f"t{n}", "v", "s", f"D{n}"), inspection(f"i{n}", f"t{n}", notes=LONG_NOTES)]
    receipt = upload(token, records)
    assert statuses(receipt) == ["accepted", "held"] * 2500
    receipt = upload(token, [tap("t0", "v", "s", "C0", n=n) for n in range(4999)] + [inspection("j", "t0")])
    assert statuses(receipt) == ["accepted"] * 5000


with running(copies=1):
    a_full_batch_disputes_the_largest_taps()
