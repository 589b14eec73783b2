"""Starts the built server, and calls it, for the scripts in this folder."""
import json
import os
import subprocess
import time
import urllib.error
import urllib.request
import uuid
from contextlib import contextmanager

ADMIN = "a token for this test alone"
PORTS = [int(os.environ["PORT"]), int(os.environ["PORT"]) + 1]


def call(token, method, path, body=None, status=200, copy=0, headers={}):
    request = urllib.request.Request(
        f"http://127.0.0.1:{PORTS[copy]}{path}",
        method=method,
        data=body if body is None or isinstance(body, bytes) else json.dumps(body).encode(),
        headers={"authorization": f"Bearer {token}", "content-type": "application/json", **headers},
    )
    started = time.monotonic()
    try:
        response = urllib.request.urlopen(request, timeout=150)
    except urllib.error.HTTPError as refusal:
        response = refusal
    text = response.read()
    if (took := time.monotonic() - started) > 0.3:
        print(f"{took:.2f} s: {method} {path}", flush=True)
    expected = status if isinstance(status, tuple) else (status,)
    assert response.status in expected, (method, path, response.status, text[:300])
    return None if response.status == 204 else json.loads(text)


def wait_until_up(port):
    for _ in range(600):
        try:
            return urllib.request.urlopen(f"http://127.0.0.1:{port}/healthz", timeout=5).close()
        except OSError:
            time.sleep(0.1)
    raise AssertionError("the server didn't start")


@contextmanager
def running(copies):
    servers = [
        subprocess.Popen([os.environ["PROGRAM"]], env={**os.environ, "PORT": str(port), "ADMIN_TOKEN": ADMIN})
        for port in PORTS[:copies]
    ]
    try:
        for port in PORTS[:copies]:
            wait_until_up(port)
        yield
    finally:
        for server in servers:
            server.terminate()
            server.wait()


def sql(statement):
    command = ["psql", "-XqAt", "-c", statement, os.environ["DATABASE_URL"]]
    return subprocess.run(command, check=True, stdout=subprocess.PIPE, text=True).stdout


def add_device():
    id = call(ADMIN, "POST", "/accounts", {"name": "phone", "role": "device"}, 201)["id"]
    return id, call(ADMIN, "POST", f"/accounts/{id}/token", status=201)["token"]


def upload(token, records, **options):
    return call(token, "POST", "/batches", {"records": records}, **options)


def change(method, device, temp_id, body, status=200):
    """Repairs or supplies a record, and retries on the other copy as if the reply had been lost."""
    request = (ADMIN, method, f"/devices/{device}/records/{temp_id}", body, status)
    key = {"idempotency-key": str(uuid.uuid4())}
    outcome = call(*request, headers=key)
    assert call(*request, copy=1, headers=key) == outcome
    return outcome


def village(temp_id, name="Sikles", **more):
    return {"temp_id": temp_id, "kind": "village", "name": name, "district": "Kaski", **more}


def system(temp_id, village):
    return {"temp_id": temp_id, "kind": "water_system", "name": "Upper", "source": "spring",
            "village": {"temp_id": village}}


def tap(temp_id, village, system, code):
    return {"temp_id": temp_id, "kind": "tap", "code": code, "latitude": 28, "longitude": 84,
            "village": {"temp_id": village}, "water_system": {"temp_id": system}}


def inspection(temp_id, tap):
    return {"temp_id": temp_id, "kind": "inspection", "inspected_on": "2020-01-01",
            "condition": "working", "notes": "n" * 600, "tap": {"temp_id": tap}}


def statuses(receipt):
    return [record["status"] for record in receipt["records"]]
