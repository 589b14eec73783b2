#!/usr/bin/env python3
"""Repairs take the photos out of 3,660 water systems, and their village then releases them all.

It takes a minute or more, so the gate doesn't run it. After `stet build`, run it on a new database:

    DATA=$(mktemp -d) PROGRAM=tmp/main PORT=8080 kit/bin/with-database slow/removed_photos.py
"""
import os
import sys

sys.dont_write_bytecode = True
sys.path.insert(0, os.path.join(os.path.dirname(__file__), "..", "test"))
from service import (ADMIN, PHOTO, PHOTOS_PER_BATCH, add_device, call, hold_all, running, system, upload,
                     village)


def repaired_backlog():
    device, token = add_device()
    for batch in range(61):
        records = [system(f"s{batch}-{n}", "v", name="", photo=PHOTO) for n in range(PHOTOS_PER_BATCH)]
        hold_all(token, records)
        for record in records:
            call(ADMIN, "PATCH", f"/devices/{device}/records/{record['temp_id']}", {"photo": None, "name": "a"})
    [best] = call(ADMIN, "GET", f"/repairs?device_id={device}")["items"]
    assert (best["temp_id"], best["frees"]) == ("v", 3661)
    return device, token


with running(copies=1):
    device, token = repaired_backlog()
    assert len(upload(token, [village("v")])["released"]) == 3660
    page = call(token, "GET", f"/devices/{device}/records/s0-0")
    assert page["status"] == "accepted" and page["sent"]["photo"] == PHOTO and "photo" not in page["content"]

    device, _ = repaired_backlog()
    assert len(call(ADMIN, "POST", f"/devices/{device}/records/v", village("v"), 201)["released"]) == 3661
