#!/usr/bin/env python3
"""Holds repairs and supplies to the quota of bytes, at its real size."""
import sys

sys.dont_write_bytecode = True
from service import ADMIN, add_device, call, running, system, upload, village

PHOTO = "x" * 65000


def repairs_stop_at_the_quota():
    device, token = add_device()
    upload(token, [system(f"s{n}", "v") | {"name": ""} for n in range(2500)])
    path = f"/devices/{device}/records"
    for n in range(255):
        call(ADMIN, "PATCH", f"{path}/s{n}", {"name": "a", "photo": PHOTO})

    before = call(ADMIN, "GET", f"{path}/s255")
    assert call(ADMIN, "PATCH", f"{path}/s255", {"name": "a", "photo": PHOTO}, 409)["code"] == "over_quota"
    assert call(ADMIN, "GET", f"{path}/s255") == before
    call(ADMIN, "PATCH", f"{path}/s255", {"name": "a"})
    assert len(call(ADMIN, "POST", f"{path}/v", village("v", photo=PHOTO), 201)["released"]) == 257


with running(copies=1):
    repairs_stop_at_the_quota()
