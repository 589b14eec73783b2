#!/usr/bin/env python3
"""Runs two real copies of the server on one database, at the limits and against each other."""
import sys
from concurrent.futures import ThreadPoolExecutor

sys.dont_write_bytecode = True
from service import (ADMIN, LARGEST_PHOTO, LONG_NOTES, PHOTOS_PER_BATCH, add_device, call,
                     change_and_retry, hold_all, inspection, running, statuses, system, tap, upload,
                     upload_all, village)


def one_repair_frees_a_full_backlog():
    device, token = add_device()
    records = [village("v", name=""), system("s", "v")]
    for n in range(9999):
        records += [inspection(f"i{n}", f"t{n}", notes=LONG_NOTES), tap(f"t{n}", "v", "s", f"A{n}")]
    hold_all(token, records)
    upload(token, records[:5001], status=400)

    # The backlog is full, but a sound record still gets in.
    receipt = upload(token, [village("bad", name=""), village("good"), village("bad", name=" ")])
    assert statuses(receipt) == ["accepted"]
    assert [rejected["index"] for rejected in receipt["rejected"]] == [0, 2]

    # Only what the batch added is taken back, and not an earlier held record that it repeats.
    receipt = upload(token, [village("bad", name=""), village("good"), system("s", "v")])
    assert [record["upload"] for record in receipt["records"]] == ["repeat", "repeat"]
    assert statuses(receipt) == ["accepted", "held"]
    assert [rejected["index"] for rejected in receipt["rejected"]] == [0]

    [best] = call(ADMIN, "GET", f"/repairs?device_id={device}")["items"]
    assert (best["frees"], best["blocks"]) == (20000, 19999)
    outcome = change_and_retry("PATCH", f"/devices/{device}/records/v", {"name": "Sikles"})
    assert len({record["id"] for record in outcome["released"]}) == 20000
    assert {record["upload"] for record in upload(token, records[:5000])["records"]} == {"repeat"}


def a_supplied_parent_gets_the_longest_reply():
    device, token = add_device()
    hold_all(token, [system(f"{n:0100}", "v") for n in range(20000)])
    outcome = change_and_retry("POST", f"/devices/{device}/records/v", village("v"), 201)
    assert len(outcome["released"]) == 20001


def a_full_backlog_of_separate_faults_is_ranked():
    device, token = add_device()
    hold_all(token, [tap(f"t{n}", f"v{n}", f"s{n}", "?") for n in range(20000)])
    assert len(call(ADMIN, "GET", "/repairs?limit=500")["items"]) == 500
    change_and_retry("POST", f"/devices/{device}/records/v19999", village("v19999"), 201)


def the_largest_records_fill_the_quota_of_bytes():
    device, token = add_device()
    for batch in range(5):
        records = [village(f"v{batch}-{n}", name="", extra=[0] * 21000) for n in range(60)]
        assert len(upload(token, records)["rejected"]) == 0
    records = [village(f"w{n}", name="x" * 65000) for n in range(63)]
    assert len(upload(token, records)["rejected"]) == 0
    assert len(upload(token, [village(f"x{n}", name="x" * 65000) for n in range(2)])["rejected"]) == 2
    assert len(call(ADMIN, "GET", f"/records?device_id={device}")["items"]) == 200
    assert "64 KiB" in upload(token, [village("y", extra="x" * 65536)])["rejected"][0]["reason"]
    call(ADMIN, "PATCH", f"/devices/{device}/records/w0", {"extra": "x" * 1000}, 400)


def a_small_batch_names_many_large_records():
    """No quota covers accepted records, so a request can meet the most of them at their largest."""
    device, token = add_device()
    upload_all(token, [village(f"v{n}", photo=LARGEST_PHOTO) for n in range(4999)], PHOTOS_PER_BATCH)
    receipt = upload(token, [village(f"v{n}") for n in range(5000)])
    assert [record["upload"] for record in receipt["records"]] == ["conflict"] * 4999 + ["new"]
    assert [record["temp_id"] for record in receipt["records"]] == [f"v{n}" for n in range(5000)]
    assert statuses(receipt) == ["accepted"] * 5000

    for start in (0, 50):
        upload(token, [village(f"v{n}", extra=[0] * 21000) for n in range(start, start + 50)])
    assert len(call(ADMIN, "GET", "/conflicts?limit=100")["items"]) == 100
    assert len(call(token, "GET", "/records?limit=200")["items"]) == 200


def the_largest_bodies_are_full_of_nan():
    """Python writes these floats as the bare words."""
    _, token = add_device()
    records = [village(f"v{n}", households=float("nan"), extra=[float("nan"), float("-inf")] * 45)
               for n in range(5000)]
    assert statuses(upload(token, records)) == ["accepted"] * 5000
    assert "at most 5000" in upload(token, [float("nan")] * 830000, status=400)["error"]

    cut_short = b'{"records": [' + b"NaN," * 1048000
    assert call(token, "POST", "/batches", cut_short, 400)["error"].endswith("JSON, near: " + "NaN," * 5)


def a_team_uploads_at_once():
    """Each device sends its parents and its children twice, to both copies, all at one moment."""
    tokens = [add_device()[1] for _ in range(12)]
    parents = [village("v"), system("s", "v")]
    children = [tap(f"t{n}", "v", "s", f"B{n}") for n in range(100)]
    sends = [(token, part, copy) for token in tokens for part in (parents, children) for copy in (0, 1)]
    with ThreadPoolExecutor(len(sends)) as pool:
        receipts = list(pool.map(lambda send: upload(send[0], send[1], copy=send[2]), sends))
    arrivals = [record["upload"] for receipt in receipts for record in receipt["records"]]
    assert arrivals.count("new") == arrivals.count("repeat") == 12 * 102

    ids = {tuple(record["id"] for record in upload(token, children)["records"]) for token in tokens}
    assert len(ids) == 1 and len(set(ids.pop())) == 100


with running(copies=2):
    for check in (a_team_uploads_at_once, a_supplied_parent_gets_the_longest_reply,
                  one_repair_frees_a_full_backlog, a_full_backlog_of_separate_faults_is_ranked,
                  the_largest_records_fill_the_quota_of_bytes,
                  a_small_batch_names_many_large_records, the_largest_bodies_are_full_of_nan):
        print(check.__name__, flush=True)
        check()
