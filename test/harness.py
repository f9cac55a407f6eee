"""What the scripts in this folder share. It has no #! line, so Stet doesn't run it as one."""
import itertools
import json
import os
import subprocess
import sys
import tempfile
import time
import urllib.error
import urllib.request
from concurrent.futures import ThreadPoolExecutor
from contextlib import contextmanager
from decimal import Decimal

TOKEN = "a-token-that-only-this-test-uses"
PORTS = [int(os.environ["PORT"]) + i for i in range(2)]
MAX_LITERS = 100_000_000
serials = itertools.count()
opener = urllib.request.build_opener(urllib.request.ProxyHandler({}))


@contextmanager
def running_servers(count):
    """Runs one or two copies of the built server on one database, and fails if they deadlock."""
    log, servers = tempfile.TemporaryFile("a+"), []
    try:
        for port in PORTS[:count]:
            settings = {**os.environ, "PORT": str(port), "ADMIN_TOKEN": TOKEN}
            servers.append(subprocess.Popen([os.environ["PROGRAM"]], env=settings, stderr=log))
        for port in PORTS[:count]:
            wait_for(port)
        yield
    finally:
        for server in servers:
            server.terminate()
        for server in servers:
            server.wait()
        log.seek(0)
        logged = [line for line in log if "audit:" not in line]
        sys.stderr.writelines(logged)

    # A deadlock is retried, so it's usually seen only as a stall, but under load it ends in a 503.
    assert not any("deadlock" in line for line in logged), "two writes deadlocked"


def wait_for(port):
    for _ in range(600):
        try:
            return call("/crews", port=port)
        except OSError:
            time.sleep(0.1)
    raise SystemExit("the server didn't start")


def call(path, body=None, port=PORTS[0], token=TOKEN, method=None):
    request = urllib.request.Request(
        f"http://127.0.0.1:{port}{path}",
        data=None if body is None else json.dumps(body).encode(),
        headers={"authorization": f"Bearer {token}", "content-type": "application/json"},
        method=method,
    )
    try:
        reply = opener.open(request, timeout=60)
    except urllib.error.HTTPError as refusal:
        reply = refusal
    return reply.status, json.loads(reply.read() or "{}", parse_float=Decimal)


def ok(path, body=None):
    status, reply = call(path, body)
    assert status == (200 if body is None else 201), (path, status, reply)
    return reply


def at_once(sends):
    with ThreadPoolExecutor(8) as pool:
        return list(pool.map(lambda send: call(*send), sends))


def psql(statements):
    """Runs each statement in turn, fails if one does, and returns the rows that they printed."""
    command = ["psql", "-XqAt", "-v", "ON_ERROR_STOP=1", os.environ["DATABASE_URL"]]
    return subprocess.check_output(command, input=statements, text=True)


def ticketed(**fields):
    return {"ticket": f"{next(serials):064}", **fields}


def add_crew(name):
    return ok("/crews", {"name": name})["id"]


def add_container(name, capacity, crew=None):
    kind = "truck" if crew is None else "tank"
    body = {"name": name, "kind": kind, "crew_id": crew, "capacity_liters": capacity}
    return ok("/containers", body)["id"]


def add_site(name):
    """Returns the site's id, and its clerk's token."""
    site = ok("/sites", {"name": name, "travel_hours": 6})["id"]
    clerk = ok("/accounts", {"name": name, "role": "site", "site_id": site})["id"]
    return site, ok(f"/accounts/{clerk}/token", {})["token"]


def recovered():
    totals = ok("/public/totals")
    assert totals["unaccounted_liters"] == 0, totals
    assert totals["unaccounted_oil_liters"] == {"low": 0, "high": 0}, totals
    return totals["recovered_oil_liters"]
