"""Starts the built server, and calls it, for the scripts in this folder."""
import json
import os
import subprocess
import time
import urllib.error
import urllib.request
import uuid
from contextlib import contextmanager

ADMIN = "a token for this test alone"
PORTS = [int(os.environ["PORT"]), int(os.environ["PORT"]) + 1]

# A record may have 64 KiB. The first of these leaves a repair room to add other fields.
PHOTO = "x" * 65000
LARGEST_PHOTO = "x" * 65400

# A batch may have 5,000 records in 4 MiB, which is room for this many with a photo.
PHOTOS_PER_BATCH = 60

# These bring an inspection near 16 MiB / 20,000, so that a backlog has weight as well as length.
LONG_NOTES = "n" * 600


def call(token, method, path, body=None, status=200, copy=0, headers={}):
    request = urllib.request.Request(
        f"http://127.0.0.1:{PORTS[copy]}{path}",
        method=method,
        data=body if body is None or isinstance(body, bytes) else json.dumps(body).encode(),
        headers={"authorization": f"Bearer {token}", "content-type": "application/json", **headers},
    )
    started = time.monotonic()
    try:
        response = urllib.request.urlopen(request, timeout=150)
    except urllib.error.HTTPError as refusal:
        response = refusal
    text = response.read()
    if (took := time.monotonic() - started) > 0.3:
        print(f"{took:.2f} s: {method} {path}", flush=True)
    expected = status if isinstance(status, tuple) else (status,)
    assert response.status in expected, (method, path, response.status, text[:300])
    return None if response.status == 204 else json.loads(text)


def wait_until_up(port):
    for _ in range(600):
        try:
            return urllib.request.urlopen(f"http://127.0.0.1:{port}/healthz", timeout=5).close()
        except OSError:
            time.sleep(0.1)
    raise AssertionError("the server didn't start")


@contextmanager
def running(copies):
    servers = [
        subprocess.Popen([os.environ["PROGRAM"]], env={**os.environ, "PORT": str(port), "ADMIN_TOKEN": ADMIN})
        for port in PORTS[:copies]
    ]
    try:
        for port in PORTS[:copies]:
            wait_until_up(port)
        yield
    finally:
        for server in servers:
            server.terminate()
            server.wait()


def sql(statement):
    command = ["psql", "-XqAt", "-c", statement, os.environ["DATABASE_URL"]]
    return subprocess.run(command, check=True, stdout=subprocess.PIPE, text=True).stdout


def add_device():
    id = call(ADMIN, "POST", "/accounts", {"name": "phone", "role": "device"}, 201)["id"]
    return id, call(ADMIN, "POST", f"/accounts/{id}/token", status=201)["token"]


def upload(token, records, **options):
    return call(token, "POST", "/batches", {"records": records}, **options)


def statuses(receipt):
    return [record["status"] for record in receipt["records"]]


def in_batches(records, per_batch=5000):
    return [records[start:start + per_batch] for start in range(0, len(records), per_batch)]


def upload_all(token, records, per_batch=5000):
    """Uploads any number of records, and returns the `records` of all the receipts."""
    return [record for batch in in_batches(records, per_batch) for record in upload(token, batch)["records"]]


def hold_all(token, records, per_batch=5000):
    """Uploads any number of records, all of which have to be held."""
    assert [record["status"] for record in upload_all(token, records, per_batch)] == ["held"] * len(records)


def change_and_retry(method, path, body, status=200):
    """Makes a coordinator's change, and retries on the other copy as if the reply had been lost."""
    request = (ADMIN, method, path, body, status)
    key = {"idempotency-key": str(uuid.uuid4())}
    outcome = call(*request, headers=key)
    assert call(*request, copy=1, headers=key) == outcome
    return outcome


# Each of these makes a sound record, and `more` adds fields to it or replaces them.

def village(temp_id, name="Sikles", **more):
    return {"temp_id": temp_id, "kind": "village", "name": name, "district": "Kaski", **more}


def system(temp_id, village, /, **more):
    return {"temp_id": temp_id, "kind": "water_system", "name": "Upper", "source": "spring",
            "village": {"temp_id": village}, **more}


def tap(temp_id, village, system, code, /, **more):
    return {"temp_id": temp_id, "kind": "tap", "code": code, "latitude": 28, "longitude": 84,
            "village": {"temp_id": village}, "water_system": {"temp_id": system}, **more}


def inspection(temp_id, tap, /, **more):
    return {"temp_id": temp_id, "kind": "inspection", "inspected_on": "2020-01-01",
            "condition": "working", "tap": {"temp_id": tap}, **more}
