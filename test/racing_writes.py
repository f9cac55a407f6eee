#!/usr/bin/env python3
"""Races writes between two copies of the built server, on one database."""
import itertools
import random
from collections import Counter
from concurrent.futures import ThreadPoolExecutor

from harness import (
    PORTS, TOKEN, add_container, add_crew, add_site, at_once, call, ok, recovered, running_servers,
    serials, ticketed,
)


def racing_transfers():
    crew = add_crew("Bodo")
    tanks = [add_container(f"Tank {i}", 100_000, crew) for i in range(6)]
    for i, tank in enumerate(tanks):
        percent = {"low": i + 0.25, "high": 7 * i + 1}
        ok(f"/containers/{tank}/collections", ticketed(liters=50_000, oil_percent=percent))
    before = recovered()

    # Each transfer, skim or decant is sent to both copies at once, and has to count once.
    rng, sends = random.Random(1), []
    expected = dict.fromkeys(tanks, 50_000)
    routes = [
        ("transfers", {}),
        ("skims", {"oil_percent": {"low": 85, "high": 90}}),
        ("decants", {"oil_percent": {"low": 0, "high": 0.5}}),
    ]
    for route, fields in routes * 200:
        source, target = rng.sample(tanks, 2)
        body = ticketed(liters=rng.randint(1, 200), to_id=target, **fields)
        expected[source] -= body["liters"]
        expected[target] += body["liters"]
        sends += [(f"/containers/{source}/{route}", body, port) for port in PORTS]

    outcomes = Counter((status, reply.get("code")) for status, reply in at_once(sends))
    assert outcomes == {(201, None): 600, (409, "already_recorded"): 600}, outcomes
    assert {tank: ok(f"/containers/{tank}")["contents"]["liters"] for tank in tanks} == expected
    assert recovered() == before


def opposite_transfers():
    crew = add_crew("Goi")
    pair = [add_container(f"Boat {i}", 1000, crew) for i in range(2)]
    for boat in pair:
        ok(f"/containers/{boat}/collections", ticketed(liters=500))

    def pump(side):
        for _ in range(100):
            body = ticketed(liters=1, to_id=pair[1 - side])
            status, reply = call(f"/containers/{pair[side]}/transfers", body, PORTS[side])
            assert status == 201, reply

    with ThreadPoolExecutor(2) as pool:
        list(pool.map(pump, range(2)))
    assert [ok(f"/containers/{boat}")["contents"]["liters"] for boat in pair] == [500, 500]


def receipts_against_cancellations():
    (site, clerk), truck = add_site("Onne"), add_container("Tanker", 1000)
    for _ in range(50):
        ok(f"/containers/{truck}/collections", ticketed(liters=5))
        dispatch = ok(f"/containers/{truck}/dispatches", ticketed(site_id=site))
        replies = at_once([
            (f"/entries/{dispatch['id']}/void", {"reason": "It never left."}),
            (f"/loads/{dispatch['load_id']}/receipt", {"liters": 5}, PORTS[1], clerk),
        ])
        assert [status for status, _ in replies] in ([200, 404], [409, 201]), replies


def every_pair_of_writes():
    """Races each two writes that touch a truck, its load or its tank, at each stage of a trip."""
    crew, (site, clerk) = add_crew("Kpor"), add_site("Eleme")

    def writes_at(stage):
        tank = add_container(f"Pit {next(serials)}", 1000, crew)
        truck = add_container(f"Lorry {next(serials)}", 1000)
        ok(f"/containers/{tank}/collections", ticketed(liters=500))
        entries = [ok(f"/containers/{tank}/transfers", ticketed(liters=100, to_id=truck))]
        writes = [
            (f"/containers/{tank}/transfers", ticketed(liters=1, to_id=truck), TOKEN),
            (f"/containers/{truck}/transfers", ticketed(liters=1, to_id=tank), TOKEN),
            (f"/containers/{truck}/samples", ticketed(oil_percent={"low": 0, "high": 100}), TOKEN),
            (f"/containers/{truck}/dispatches", ticketed(site_id=site), TOKEN),
        ]
        if stage != "filled":
            entries.append(ok(f"/containers/{truck}/dispatches", ticketed(site_id=site)))
            receipt = f"/loads/{entries[-1]['load_id']}/receipt"
            writes.append((receipt, {"liters": 90}, clerk))
            writes.append((f"/loads/{entries[-1]['load_id']}/extension", {"travel_hours": 9}, TOKEN))
        if stage == "received":
            entries.append(call(receipt, {"liters": 100}, token=clerk)[1])
        for entry in entries:
            token = clerk if entry["kind"] == "receipt" else TOKEN
            writes.append((f"/entries/{entry['id']}/void", {"reason": "A mistake."}, token))
        return writes

    for stage in ["filled", "away", "received"] * 3:
        for pair in itertools.permutations(range(len(writes_at(stage))), 2):
            writes = writes_at(stage)
            racing = zip([writes[at] for at in pair], PORTS)
            replies = at_once([(path, body, port, token) for (path, body, token), port in racing])
            assert all(status < 500 for status, _ in replies), replies
    recovered()


with running_servers(2):
    racing_transfers()
    opposite_transfers()
    receipts_against_cancellations()
    every_pair_of_writes()
