#!/usr/bin/env python3
"""Merges at full size, just after an upgrade, and on two real copies at once."""
import sys
import time
from concurrent.futures import ThreadPoolExecutor

sys.dont_write_bytecode = True
from service import (ADMIN, LONG_NOTES, add_device, call, change_and_retry, inspection, running, sql,
                     statuses, system, tap, upload, upload_all, village)


def quickly(*request, **options):
    started = time.monotonic()
    reply = call(ADMIN, *request, **options)
    assert time.monotonic() - started < 5, ("it took more than a few seconds", request)
    return reply


def listed(path):
    items, after = [], ""
    while after is not None:
        page = quickly("GET", f"{path}{'&' if '?' in path else '?'}after={after}")
        items, after = items + page["items"], page.get("next")
    return items


def survey_20000_taps(name):
    records = [village("v", name), system("s", "v")] + [tap(f"t{n}", "v", "s", f"A{n}") for n in range(20000)]
    return [record["id"] for record in upload_all(add_device()[1], records)]


def two_copies_of_a_large_village_are_merged(first, second):
    assert first[2:] == second[2:]
    assert listed("/duplicates") == [
        {"kind": kind, "reason": "shared_tap", "ids": sorted(ids)}
        for kind, *ids in zip(["village", "water_system"], first, second)]
    for path, id, into in zip(["villages", "water-systems"], first, second):
        assert quickly("POST", f"/{path}/{id}/merge", {"into": into}) == {"id": id, "into": into, "released": []}
    assert listed("/duplicates") == []
    for id in (first[0], second[0]):
        taps = listed(f"/taps?village_id={id}")
        assert [each["id"] for each in taps] == sorted(first[2:])
        assert {(each["village_id"], each["water_system_id"]) for each in taps} == {tuple(second[:2])}


def opposite_merges_race_an_upload():
    _, token = add_device()
    x, y = [record["id"] for record in upload(token, [village("x", "X"), village("y", "Y")])["records"]]
    systems = [system(f"s{n}", "", name=f"S{n}", village={"id": id}) for n, id in enumerate([x, y] * 50)]
    with ThreadPoolExecutor(3) as pool:
        merges = [pool.submit(call, ADMIN, "POST", f"/villages/{id}/merge", {"into": into}, (200, 409), copy)
                  for copy, (id, into) in enumerate([(x, y), (y, x)])]
        assert statuses(pool.submit(upload, token, systems).result()) == ["accepted"] * 100
    done, refused = sorted((merge.result() for merge in merges), key=lambda reply: "code" in reply)
    assert refused["code"] == "same_entry"
    assert [each["id"] for each in listed("/villages") if each["id"] in (x, y)] == [done["into"]]
    assert [each["village_id"] for each in listed(f"/water-systems?village_id={x}")] == [done["into"]] * 100


def a_merge_of_taps_frees_two_full_backlogs():
    parents = [village("v", "Taps"), system("s", "v")]
    taps = [tap("kept", "v", "s", "B017"), tap("duplicate", "v", "s", "B17", latitude=28.0008)]
    kept, duplicate = [record["id"] for record in upload(add_device()[1], taps + parents)["records"][:2]]
    backlog = [tap(f"t{n}", "v", "s", "B17", latitude=27.9995) for n in range(10000)]
    backlog += [inspection(f"i{n}", f"t{n}", notes=LONG_NOTES) for n in range(10000)]
    devices = [add_device() for _ in range(2)]
    for _, token in devices:
        assert [record["status"] for record in upload_all(token, parents + backlog)[2:]] == ["held"] * 20000

    outcome = change_and_retry("POST", f"/taps/{duplicate}/merge", {"into": kept})
    assert [(record["device_id"], record["temp_id"]) for record in outcome["released"]] == [
        (device, f"{initial}{n}") for initial in "ti" for device, _ in devices for n in range(10000)]
    assert [each["tap_id"] for each in listed(f"/inspections?tap_id={duplicate}")] == [kept] * 20000


def a_suggestion_with_many_ids_can_be_paged_past():
    records = [village(f"{name}{n}", name) for name in ("Deurali", "Tangting") for n in range(5000)]
    upload_all(add_device()[1], records)
    sizes = [len(each["ids"]) for each in listed("/duplicates?limit=1")]
    assert sizes.count(5000) == 2


with running(copies=1):
    surveys = [survey_20000_taps(name) for name in ("Sikles", "सिक्लेस")]

# The old program saved no sightings, so have the next start work them out.
sql("truncate tap_sighting; delete from st_step where name = 'fill_tap_sighting'")
with running(copies=2):
    two_copies_of_a_large_village_are_merged(*surveys)
    for _ in range(10):
        opposite_merges_race_an_upload()
    a_merge_of_taps_frees_two_full_backlogs()
    a_suggestion_with_many_ids_can_be_paged_past()
