#!/usr/bin/env python3
"""Asks the built server for a forecast on a day when crews' liquid is mixed in shared containers."""
import json
import os
import random
import shutil
import subprocess
import sys
import time
import urllib.request
from concurrent.futures import ThreadPoolExecutor
from pathlib import Path

TOKEN = "a-token-that-only-this-test-uses"
TANK_LITERS = 10_000_000
opener = urllib.request.build_opener(urllib.request.ProxyHandler({}))
rng = random.Random(1)
crews, capacity, held = [], {}, {}


def call(path, body=None):
    request = urllib.request.Request(
        f"http://127.0.0.1:{os.environ['PORT']}{path}",
        data=None if body is None else json.dumps(body).encode(),
        headers={"authorization": f"Bearer {TOKEN}", "content-type": "application/json"},
    )
    return json.load(opener.open(request, timeout=60))


def wait_for_server():
    for _ in range(600):
        try:
            return call("/crews")
        except OSError:
            time.sleep(0.1)
    raise SystemExit("the server didn't start")


def add_container(kind, liters, crew=None):
    body = {"name": f"{kind} {len(held)}", "kind": kind, "crew_id": crew, "capacity_liters": liters}
    container = call("/containers", body)["id"]
    capacity[container], held[container] = liters, 0
    return container


def add_crews_tank():
    crews.append(call("/crews", {"name": f"crew {len(crews)}"})["id"])
    return add_container("tank", TANK_LITERS, crews[-1])


def draw_round(tanks, trucks):
    """Yields a collection, and transfers to a truck and from it, as rows for SQL."""
    tank, truck, liters = rng.choice(tanks), rng.choice(trucks), rng.randint(200, 2000)
    held[tank] += liters
    yield f"('collection', null::bigint, {tank}, {liters})"

    for source, target in [(tank, truck), (truck, rng.choice(tanks))]:
        most = min(held[source], capacity[target] - held[target])
        if most > 0 and source != target:
            liters = rng.randint(1, most)
            held[source] -= liters
            held[target] += liters
            yield f"('transfer', {source}, {target}, {liters})"


def record_day(tanks, trucks, rounds):
    """Saves the entries by SQL, since that many requests would take minutes."""
    batches = ["set synchronous_commit = off;"]
    for _ in range(rounds // 50):
        rows = ", ".join(row for _ in range(50) for row in draw_round(tanks, trucks))
        batches.append(f"""
            begin;
            insert into entry (kind, from_id, to_id, liters, ticket, oil_low, oil_high, recorded_by)
            select *, gen_random_uuid(), 0, 0, 1 from (values {rows}) drawn;
            update container set liters = total.liters from journal_total total
            where total.container_id = container.id and total.liters <> container.liters;
            commit;
        """)
    psql = ["psql", "-Xq", "-v", "ON_ERROR_STOP=1", os.environ["DATABASE_URL"]]
    subprocess.run(psql, input="".join(batches), text=True, check=True)


def check_every_crew_is_listed():
    forecast = call("/forecast")
    assert sorted(crew["crew_id"] for crew in forecast["running_out"] + forecast["others"]) == crews
    waiting = call("/truck-recommendations")["items"]
    assert sorted(each["outlook"]["crew_id"] for each in waiting) == crews


def busy_day():
    tanks = [add_crews_tank() for _ in range(20)]
    record_day(tanks, [add_container("truck", 30_000) for _ in range(10)], rounds=10_000)
    check_every_crew_is_listed()

    # Each crew may ask at the same moment.
    with ThreadPoolExecutor(len(crews)) as pool:
        list(pool.map(lambda _: check_every_crew_is_listed(), crews))


def other_ways_of_sharing():
    """Adds more crews to the day, who share trucks of other sizes, or else each other's tanks."""
    for count, truck_liters, rounds in [
        (200, [9000] * 30, 2000),
        (20, [TANK_LITERS] * 10, 6000),
        (40, [], 2000),
    ]:
        tanks = [add_crews_tank() for _ in range(count)]
        trucks = [add_container("truck", liters) for liters in truck_liters]
        record_day(tanks, trucks or tanks, rounds)
        check_every_crew_is_listed()


if shutil.which("psql") is None:
    Path(os.environ["SKIP_FILE"]).write_text("This needs psql.")
    sys.exit()

server = subprocess.Popen([os.environ["PROGRAM"]], env={**os.environ, "ADMIN_TOKEN": TOKEN})
try:
    wait_for_server()
    busy_day()
    other_ways_of_sharing()
finally:
    server.terminate()
    server.wait()
