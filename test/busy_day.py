#!/usr/bin/env python3
"""Asks the built server for a forecast on a day when crews' liquid is mixed in shared containers."""
import os
import random
import shutil
import sys
from concurrent.futures import ThreadPoolExecutor
from pathlib import Path

from harness import add_container, add_crew, ok, psql, running_servers

TANK_LITERS = 10_000_000
rng = random.Random(1)
crews, capacity, held = [], {}, {}


def add_tracked(liters, crew=None):
    """Adds a truck or a crew's tank, whose contents the draws will keep track of."""
    container = add_container(f"container {len(held)}", liters, crew)
    capacity[container], held[container] = liters, 0
    return container


def add_crews_tank():
    crews.append(add_crew(f"crew {len(crews)}"))
    return add_tracked(TANK_LITERS, crews[-1])


def draw_round(tanks, trucks):
    """Yields a collection, and transfers to a truck and from it, as rows for SQL."""
    tank, truck, liters = rng.choice(tanks), rng.choice(trucks), rng.randint(200, 2000)
    held[tank] += liters
    yield f"('collection', null::bigint, {tank}, {liters})"

    for source, target in [(tank, truck), (truck, rng.choice(tanks))]:
        most = min(held[source], capacity[target] - held[target])
        if most > 0 and source != target:
            liters = rng.randint(1, most)
            held[source] -= liters
            held[target] += liters
            yield f"('transfer', {source}, {target}, {liters})"


def record_day(tanks, trucks, rounds):
    """Saves the entries by SQL, since that many requests would take minutes."""
    batches = ["set synchronous_commit = off;"]
    for _ in range(rounds // 50):
        rows = ", ".join(row for _ in range(50) for row in draw_round(tanks, trucks))
        batches.append(f"""
            begin;
            insert into entry (kind, from_id, to_id, liters, ticket, oil_low, oil_high, recorded_by)
            select *, gen_random_uuid(), 0, 0, 1 from (values {rows}) drawn;
            update container set liters = total.liters from journal_total total
            where total.container_id = container.id and total.liters <> container.liters;
            commit;
        """)
    psql("".join(batches))


def check_every_crew_is_listed():
    forecast = ok("/forecast")
    assert sorted(crew["crew_id"] for crew in forecast["running_out"] + forecast["others"]) == crews
    waiting = ok("/truck-recommendations")["items"]
    assert sorted(each["outlook"]["crew_id"] for each in waiting) == crews


def busy_day():
    tanks = [add_crews_tank() for _ in range(20)]
    record_day(tanks, [add_tracked(30_000) for _ in range(10)], rounds=10_000)
    check_every_crew_is_listed()

    # Each crew may ask at the same moment.
    with ThreadPoolExecutor(len(crews)) as pool:
        list(pool.map(lambda _: check_every_crew_is_listed(), crews))


def other_ways_of_sharing():
    """Adds more crews to the day, who share trucks of other sizes, or else each other's tanks."""
    for count, truck_liters, rounds in [
        (200, [9000] * 30, 2000),
        (20, [TANK_LITERS] * 10, 6000),
        (40, [], 2000),
    ]:
        tanks = [add_crews_tank() for _ in range(count)]
        trucks = [add_tracked(liters) for liters in truck_liters]
        record_day(tanks, trucks or tanks, rounds)
        check_every_crew_is_listed()


if shutil.which("psql") is None:
    Path(os.environ["SKIP_FILE"]).write_text("This needs psql.")
    sys.exit()

with running_servers(1):
    busy_day()
    other_ways_of_sharing()
