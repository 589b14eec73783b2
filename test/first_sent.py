#!/usr/bin/env python3
"""Runs whatever reads a backlog on full ones whose records were all first sent at the largest size.

No quota covers what was `sent`, which here is 1.2 GiB for each device. So any code that loads that
for a whole backlog goes over its memory limit. Getting there by repairs would take hours.
"""
import sys

sys.dont_write_bytecode = True
from service import (ADMIN, PHOTO, add_device, call, hold_all, inspection, running, sql, system, tap,
                     upload, village)


def full_backlog(records):
    device, token = add_device()
    upload(token, [village("v"), system("s", "v")])
    assert len(records) == 20000
    hold_all(token, records)

    # Copying a stored value is quicker than compressing it for each row.
    sql(f"""create temporary table large as select '{{"photo":"' || repeat('x', {len(PHOTO)}) || '"}}' as sent;
        update record set sent = (select sent from large) where device_id = {device} and permanent_id is null""")
    return device, token


def children_of_t():
    return [inspection(f"i{n}", "t") for n in range(20000)]


def check_released(device, reply, count):
    assert len(reply["released"]) == count
    assert call(ADMIN, "GET", f"/records?device_id={device}&status=held")["items"] == []
    assert call(ADMIN, "GET", f"/devices/{device}/records/i0")["sent"]["photo"] == PHOTO


def an_upload_releases_it():
    device, token = full_backlog(children_of_t())
    assert call(ADMIN, "GET", "/repairs")["items"][0]["frees"] == 20001
    assert len(call(token, "GET", "/records?status=held&limit=200")["items"]) == 200
    assert {each["upload"] for each in upload(token, children_of_t()[:5000])["records"]} == {"conflict"}
    call(ADMIN, "DELETE", f"/devices/{device}/records/i19999", status=204)
    check_released(device, upload(token, [tap("t", "v", "s", "A1")]), 19999)


def a_supply_releases_it():
    device, _ = full_backlog(children_of_t())
    check_released(device, call(ADMIN, "POST", f"/devices/{device}/records/t", tap("t", "v", "s", "A2"), 201), 20001)


def a_repair_releases_it():
    device, _ = full_backlog([tap("t", "v", "s", "?")] + children_of_t()[:-1])
    assert call(ADMIN, "PATCH", f"/devices/{device}/records/i1", {"condition": "dry"})["released"] == []
    check_released(device, call(ADMIN, "PATCH", f"/devices/{device}/records/t", {"code": "A3"}), 20000)


def a_merge_releases_it():
    taps = [tap("kept", "v", "s", "B017"), tap("duplicate", "v", "s", "B17", latitude=28.0008)]
    registered = upload(add_device()[1], taps + [village("v"), system("s", "v")])["records"]
    device, _ = full_backlog([tap("t", "v", "s", "B17", latitude=27.9995)] + children_of_t()[:-1])
    check_released(device, call(ADMIN, "POST", f"/taps/{registered[1]['id']}/merge", {"into": registered[0]["id"]}), 20000)


with running(copies=1):
    for check in (an_upload_releases_it, a_supply_releases_it, a_repair_releases_it, a_merge_releases_it):
        print(check.__name__, flush=True)
        check()
