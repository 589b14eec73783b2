#!/usr/bin/env python3
"""Discards at the limits, and on two real copies at once."""
import sys
from concurrent.futures import ThreadPoolExecutor

sys.dont_write_bytecode = True
from service import (ADMIN, LARGEST_PHOTO, PHOTOS_PER_BATCH, add_device, call, hold_all, in_batches,
                     running, system, tap, upload, village)


def discard(device, temp_id, status=204, copy=0, conflicts=0):
    return call(ADMIN, "DELETE", f"/devices/{device}/records/{temp_id}?conflicts={conflicts}", status=status, copy=copy)


def a_discard_races_a_repair():
    device, token = add_device()
    upload(token, [village("v", "Test", district=None), system("s", "v"), tap("t", "v", "s", f"K{device}")])
    before = call(ADMIN, "GET", "/villages")
    with ThreadPoolExecutor(2) as pool:
        discarded = pool.submit(discard, device, "v", (204, 409), 1)
        repaired = pool.submit(call, ADMIN, "PATCH", f"/devices/{device}/records/v", {"district": "Kaski"}, (200, 404))
    left = [(record["temp_id"], record["status"]) for record in call(token, "GET", "/records")["items"]]
    if discarded.result() is None:
        assert "released" not in repaired.result()
        assert left == [("s", "held"), ("t", "held")] and call(ADMIN, "GET", "/villages") == before
    else:
        assert discarded.result()["code"] == "already_accepted" and len(repaired.result()["released"]) == 3
        assert left == [("s", "accepted"), ("t", "accepted"), ("v", "accepted")]


def a_discard_races_a_correction():
    device, token = add_device()
    upload(token, [village("v", name="")])
    with ThreadPoolExecutor(2) as pool:
        discarded = pool.submit(discard, device, "v", (204, 409), 1)
        [correction] = pool.submit(upload, token, [village("v")]).result()["records"]
    if discarded.result() is None:
        assert (correction["upload"], correction["status"]) == ("new", "accepted")
    else:
        assert discarded.result()["code"] == "has_conflicts" and correction["upload"] == "conflict"
        assert call(token, "GET", f"/devices/{device}/records/v")["conflicts"] == 1
        discard(device, "v", conflicts=1)


def a_discard_makes_room_for_one_record():
    device, token = add_device()
    hold_all(token, [village(f"v{n}", name="") for n in range(20000)])
    assert len(upload(token, [village("a", name="")])["rejected"]) == 1
    discard(device, "v7")

    # A repeat doesn't take the room back.
    repeated = upload(token, [village(f"v{n}", name="") for n in range(5000)])
    assert [rejected["index"] for rejected in repeated["rejected"]] == [7]
    [b] = upload(token, [village("b", name="")])["records"]
    assert (b["upload"], b["status"]) == ("new", "held")
    assert len(upload(token, [village("c", name="")])["rejected"]) == 1
    assert len(upload(token, [village(f"d{n}", name="") for n in range(5000)])["rejected"]) == 5000


def a_record_with_many_conflicts_stays_discarded():
    """No quota covers conflicts."""
    device, token = add_device()
    batches = in_batches([village("v", name="", n=n) for n in range(50000)])
    batches += [[village("v", name="", photo=LARGEST_PHOTO, n=n) for n in range(PHOTOS_PER_BATCH)]]
    for records in batches:
        hold_all(token, records)
    assert call(ADMIN, "GET", f"/devices/{device}/records/v")["conflicts"] == 50059
    assert discard(device, "v", 409, conflicts=50058)["code"] == "has_conflicts"
    discard(device, "v", conflicts=50059)
    for records in batches:
        assert len(upload(token, records)["rejected"]) == len(records)
    assert call(token, "GET", "/records")["items"] == call(ADMIN, "GET", "/conflicts")["items"] == []


with running(copies=2):
    for _ in range(20):
        a_discard_races_a_repair()
        a_discard_races_a_correction()
    a_discard_makes_room_for_one_record()
    a_record_with_many_conflicts_stays_discarded()
