#!/usr/bin/env python3
"""Holds repairs and supplies to the quota of bytes, at its real size."""
import json
import random
import sys
from concurrent.futures import ThreadPoolExecutor

sys.dont_write_bytecode = True
from service import (ADMIN, PHOTO, PHOTOS_PER_BATCH, add_device, call, hold_all, running, sql, system,
                     tap, upload, village)

QUOTA = 16 << 20


def repairs_stop_at_the_quota():
    device, token = add_device()
    upload(token, [system(f"s{n}", "v", name="") for n in range(2500)])
    path = f"/devices/{device}/records"
    for n in range(255):
        call(ADMIN, "PATCH", f"{path}/s{n}", {"name": "a", "photo": PHOTO})

    before = call(ADMIN, "GET", f"{path}/s255")
    assert call(ADMIN, "PATCH", f"{path}/s255", {"name": "a", "photo": PHOTO}, 409)["code"] == "over_quota"
    assert call(ADMIN, "GET", f"{path}/s255") == before
    call(ADMIN, "PATCH", f"{path}/s255", {"name": "a"})
    assert len(call(ADMIN, "POST", f"{path}/v", village("v", photo=PHOTO), 201)["released"]) == 257


# A plain model: a device's records by their temporary ids, of which only a blank name is faulty.

def is_accepted(records, temp_id):
    record = records.get(temp_id)
    return record is not None and record.get("name") != "" and all(
        is_accepted(records, record[kind]["temp_id"]) for kind in ("village", "water_system") if kind in record)


def size_of(record):
    """It's stored without its temporary id. Writing out each photo would make this slow."""
    rest = {name: "" if name == "photo" else value for name, value in record.items() if name != "temp_id"}
    return len(json.dumps(rest, separators=(",", ":"))) + len(record.get("photo", ""))


def held_bytes(records):
    return sum(size_of(record) for temp_id, record in records.items() if not is_accepted(records, temp_id))


def nearly_full_backlog():
    """Returns a new device, its token and its records, which leave room for about one photo."""
    device, token = add_device()
    records = [system(f"full{n}", "lost", photo=PHOTO) for n in range(257)]
    for n in range(12):
        records += [village(f"v{n}", name=""), system(f"s{n}", f"v{n}"), tap(f"t{n}", f"w{n}", f"u{n}", f"K{device}x{n}")]
    hold_all(token, records, PHOTOS_PER_BATCH)
    return device, token, {record["temp_id"]: record for record in records}


def any_change_is_refused_just_if_it_adds_too_much(seed, starts_over):
    rng = random.Random(seed)
    device, token, records = nearly_full_backlog()
    if starts_over:  # An older build's repairs could leave it so.
        sql(f"""update record set content = '{{"photo":"{PHOTO}",' || substr(content, 2)
            where device_id = {device} and temp_id in ('s0', 's1', 's2')""")
        for temp_id in ("s0", "s1", "s2"):
            records[temp_id] |= {"photo": PHOTO}

    refusals = set()
    for _ in range(60):
        n = rng.randrange(12)
        method, record = rng.choice([
            ("PATCH", records[f"s{n}"]), ("PATCH", records[f"t{n}"]), ("PATCH", village(f"v{n}")),
            ("POST", system(f"u{n}", f"w{n}")), ("POST", village(f"w{n}")), ("upload", system(f"new{n}", "lost"))])
        temp_id = record["temp_id"]
        if is_accepted(records, temp_id) or (temp_id in records) != (method == "PATCH"):
            continue

        # The photo often takes the backlog to just where a refusal begins, or to a byte short of that.
        before = held_bytes(records)
        room = max(QUOTA, before) - held_bytes(records | {temp_id: record | {"photo": ""}})
        size = rng.choice([room, room + 1, rng.randrange(len(PHOTO)), len(PHOTO)])
        record = record | {"photo": PHOTO[:max(size, 0)]}
        changed = records | {temp_id: record}
        is_refused = held_bytes(changed) > max(QUOTA, before)

        path = f"/devices/{device}/records/{temp_id}"
        page = call(ADMIN, "GET", path, status=(200, 404))
        if method == "upload":
            assert len(upload(token, [record])["rejected"]) == is_refused
        else:
            reply = call(ADMIN, method, path, record, 409 if is_refused else 200 if method == "PATCH" else 201)
            assert reply.get("code") == ("over_quota" if is_refused else None)

        refusals.add((method, is_refused))
        if is_refused:
            assert call(ADMIN, "GET", path, status=(200, 404)) == page
        else:
            records = changed

        # This holds whatever the model says, and then the model has to agree.
        saved = int(sql(f"select sum(octet_length(content)) from record where device_id = {device} and permanent_id is null"))
        assert saved <= max(QUOTA, before) and saved == held_bytes(records)

    assert len(upload(token, [village("lost")])["released"]) >= 257
    return refusals


def repairs_race_for_the_last_room():
    device, _, _ = nearly_full_backlog()
    with ThreadPoolExecutor(6) as pool:
        replies = pool.map(lambda n: call(ADMIN, "PATCH", f"/devices/{device}/records/s{n}", {"photo": "x" * 30000},
                                          (200, 409), copy=n % 2), range(6))
    assert sorted(reply.get("code", "") for reply in replies) == [""] + ["over_quota"] * 5


def a_supplys_other_refusals_come_first():
    device, _, _ = nearly_full_backlog()
    path, large = f"/devices/{device}/records", system("u0", "w0", photo=PHOTO)
    assert call(ADMIN, "POST", f"{path}/u0", large, 409)["code"] == "over_quota"
    assert call(ADMIN, "POST", f"{path}/u0", large | {"name": ""}, 400)["error"].startswith("name:")
    for temp_id, code in [("s0", "not_missing"), ("other", "not_awaited"), ("w1", "wrong_kind")]:
        assert call(ADMIN, "POST", f"{path}/{temp_id}", large | {"temp_id": temp_id}, 409)["code"] == code


def a_supply_may_pass_the_count():
    device, token = add_device()
    hold_all(token, [tap(f"t{n}", "v", "s", f"A{n}") for n in range(20000)])
    assert call(ADMIN, "POST", f"/devices/{device}/records/s", system("s", "v"), 201)["record"]["status"] == "held"
    assert len(upload(token, [village("v")])["released"]) == 20001


def what_an_older_build_let_past_the_quota_is_released():
    device, token = add_device()
    upload(token, [system(f"s{n}", "v") for n in range(2500)])
    sql(f"""update record set content = '{{"photo":"{PHOTO}",' || substr(content, 2) where device_id = {device}""")
    assert len(upload(token, [village("v")])["released"]) == 2500


with running(copies=2):
    tried = set()
    for seed in range(6):
        tried |= any_change_is_refused_just_if_it_adds_too_much(seed, starts_over=seed % 3 == 2)
    assert len(tried) == 6, "each of the three ways in should have been both taken and refused"
    repairs_race_for_the_last_room()
    a_supplys_other_refusals_come_first()
    a_supply_may_pass_the_count()
    what_an_older_build_let_past_the_quota_is_released()
    repairs_stop_at_the_quota()
