#!/usr/bin/env python3
"""Runs two copies of the built server on one database, with the largest inputs and racing crews."""
import itertools
import random
import time
from collections import Counter
from concurrent.futures import ThreadPoolExecutor
from datetime import datetime, timedelta
from decimal import Decimal

from harness import (
    MAX_LITERS, PORTS, TOKEN, add_container, add_crew, add_site, at_once, call, ok, psql, recovered,
    running_servers, serials, ticketed,
)


def largest_inputs():
    name = "ọ" * 100
    crew = add_crew(name)
    site = ok("/sites", {"name": name, "travel_hours": 720})["id"]
    tank, truck = add_container(name, MAX_LITERS, crew), add_container("Truck", MAX_LITERS)
    percent = {"low": 99.99, "high": 100}
    ok(f"/containers/{tank}/collections", ticketed(liters=MAX_LITERS, oil_percent=percent))
    assert ok("/truck-recommendations")["items"][0]["truck"]["id"] == truck

    ok(f"/containers/{tank}/transfers", ticketed(liters=MAX_LITERS - 1, to_id=truck))
    dispatch = ok(f"/containers/{truck}/dispatches", ticketed(site_id=site))
    assert recovered() == {"low": 99_990_000, "high": MAX_LITERS}
    assert call(f"/entries/{dispatch['id']}/void", {"reason": "ọ" * 1000})[0] == 200
    assert recovered() == {"low": 99_990_000, "high": MAX_LITERS}

    water, oil, held = {"low": 0, "high": 0}, {"low": 100, "high": 100}, MAX_LITERS - 1
    sample = ok(f"/containers/{truck}/samples", ticketed(oil_percent=water))
    assert sample["kind"] == "disputed_sample"
    ok(f"/containers/{truck}/reassessments", ticketed(oil_percent=water))
    ok(f"/containers/{truck}/reassessments", ticketed(oil_percent=oil, is_new_oil=True))
    assert ok("/public/totals")["reassessed_oil_liters"] == {
        "low_raised": held,
        "low_lowered": held * Decimal("0.9999"),
        "high_raised": held,
        "high_lowered": held,
    }


def largest_layers():
    crew = add_crew("Bomu")
    tank, truck = add_container("Lagoon", MAX_LITERS, crew), add_container("Barge", MAX_LITERS)
    percent = {"low": 99.99, "high": 100}
    ok(f"/containers/{tank}/collections", ticketed(liters=MAX_LITERS, oil_percent=percent))
    before, most = recovered(), MAX_LITERS - 1

    for route, liters, (low, high), kind, oil_low in [
        ("skims", MAX_LITERS, (90, 100), "skim", 99_990_000),
        ("skims", most, (100, 100), "skim", 99_990_000),
        ("decants", MAX_LITERS, (90, 100), "decant", 99_990_000),
        ("decants", most, (0, 10), "disputed_decant", 99_989_999),
    ]:
        body = ticketed(liters=liters, to_id=truck, oil_percent={"low": low, "high": high})
        entry = ok(f"/containers/{tank}/{route}", body)
        assert entry["kind"] == kind, entry
        assert entry["amount"] == {"liters": liters, "oil_low": oil_low, "oil_high": liters}, entry
        assert recovered() == before
        assert call(f"/entries/{entry['id']}/void", {"reason": "A trial."})[0] == 200
        assert recovered() == before


def longest_extension():
    """Sends every number of hours for the largest load, in a race between the two copies."""
    (site, _), truck = add_site("Bonny"), add_container("Road train", MAX_LITERS)
    ok(f"/containers/{truck}/collections", ticketed(liters=MAX_LITERS))
    dispatch = ok(f"/containers/{truck}/dispatches", ticketed(site_id=site))
    path = f"/loads/{dispatch['load_id']}"
    before, oil = ok(path), recovered()

    def trip(load):
        return datetime.fromisoformat(load["due_at"]) - datetime.fromisoformat(load["dispatched_at"])

    asked = range(1, 721)
    sends = [(f"{path}/extension", {"travel_hours": hours}, PORTS[hours % 2]) for hours in asked]
    for hours, (status, reply) in zip(asked, at_once(sends)):
        if status == 200:
            assert trip(reply) == timedelta(hours=hours), reply
        else:
            assert (status, reply.get("code")) == (409, "not_later"), reply

    after = ok(path)
    assert trip(after) == timedelta(hours=720), after
    assert {**after, "due_at": before["due_at"]} == before and recovered() == oil


def racing_transfers():
    crew = add_crew("Bodo")
    tanks = [add_container(f"Tank {i}", 100_000, crew) for i in range(6)]
    for i, tank in enumerate(tanks):
        percent = {"low": i + 0.25, "high": 7 * i + 1}
        ok(f"/containers/{tank}/collections", ticketed(liters=50_000, oil_percent=percent))
    before = recovered()

    # Each transfer, skim or decant is sent to both copies at once, and has to count once.
    rng, sends = random.Random(1), []
    expected = dict.fromkeys(tanks, 50_000)
    routes = [
        ("transfers", {}),
        ("skims", {"oil_percent": {"low": 85, "high": 90}}),
        ("decants", {"oil_percent": {"low": 0, "high": 0.5}}),
    ]
    for route, fields in routes * 200:
        source, target = rng.sample(tanks, 2)
        body = ticketed(liters=rng.randint(1, 200), to_id=target, **fields)
        expected[source] -= body["liters"]
        expected[target] += body["liters"]
        sends += [(f"/containers/{source}/{route}", body, port) for port in PORTS]

    outcomes = Counter((status, reply.get("code")) for status, reply in at_once(sends))
    assert outcomes == {(201, None): 600, (409, "already_recorded"): 600}, outcomes
    assert {tank: ok(f"/containers/{tank}")["contents"]["liters"] for tank in tanks} == expected
    assert recovered() == before


def opposite_transfers():
    crew = add_crew("Goi")
    pair = [add_container(f"Boat {i}", 1000, crew) for i in range(2)]
    for boat in pair:
        ok(f"/containers/{boat}/collections", ticketed(liters=500))

    def pump(side):
        for _ in range(100):
            body = ticketed(liters=1, to_id=pair[1 - side])
            status, reply = call(f"/containers/{pair[side]}/transfers", body, PORTS[side])
            assert status == 201, reply

    with ThreadPoolExecutor(2) as pool:
        list(pool.map(pump, range(2)))
    assert [ok(f"/containers/{boat}")["contents"]["liters"] for boat in pair] == [500, 500]


def receipts_against_cancellations():
    (site, clerk), truck = add_site("Onne"), add_container("Tanker", 1000)
    for _ in range(50):
        ok(f"/containers/{truck}/collections", ticketed(liters=5))
        dispatch = ok(f"/containers/{truck}/dispatches", ticketed(site_id=site))
        replies = at_once([
            (f"/entries/{dispatch['id']}/void", {"reason": "It never left."}),
            (f"/loads/{dispatch['load_id']}/receipt", {"liters": 5}, PORTS[1], clerk),
        ])
        assert [status for status, _ in replies] in ([200, 404], [409, 201]), replies


def every_pair_of_writes():
    """Races each two writes that touch a truck, its load or its tank, at each stage of a trip."""
    crew, (site, clerk) = add_crew("Kpor"), add_site("Eleme")

    def writes_at(stage):
        tank = add_container(f"Pit {next(serials)}", 1000, crew)
        truck = add_container(f"Lorry {next(serials)}", 1000)
        ok(f"/containers/{tank}/collections", ticketed(liters=500))
        entries = [ok(f"/containers/{tank}/transfers", ticketed(liters=100, to_id=truck))]
        writes = [
            (f"/containers/{tank}/transfers", ticketed(liters=1, to_id=truck), TOKEN),
            (f"/containers/{truck}/transfers", ticketed(liters=1, to_id=tank), TOKEN),
            (f"/containers/{truck}/samples", ticketed(oil_percent={"low": 0, "high": 100}), TOKEN),
            (f"/containers/{truck}/dispatches", ticketed(site_id=site), TOKEN),
        ]
        if stage != "filled":
            entries.append(ok(f"/containers/{truck}/dispatches", ticketed(site_id=site)))
            receipt = f"/loads/{entries[-1]['load_id']}/receipt"
            writes.append((receipt, {"liters": 90}, clerk))
            writes.append((f"/loads/{entries[-1]['load_id']}/extension", {"travel_hours": 9}, TOKEN))
        if stage == "received":
            entries.append(call(receipt, {"liters": 100}, token=clerk)[1])
        for entry in entries:
            token = clerk if entry["kind"] == "receipt" else TOKEN
            writes.append((f"/entries/{entry['id']}/void", {"reason": "A mistake."}, token))
        return writes

    for stage in ["filled", "away", "received"] * 3:
        for pair in itertools.permutations(range(len(writes_at(stage))), 2):
            writes = writes_at(stage)
            racing = zip([writes[at] for at in pair], PORTS)
            replies = at_once([(path, body, port, token) for (path, body, token), port in racing])
            assert all(status < 500 for status, _ in replies), replies
    recovered()


def add_coordinator(name):
    """Returns the path of their token."""
    return f"/accounts/{ok('/accounts', {'name': name, 'role': 'coordinator'})['id']}/token"


def renewing_against_revoking():
    path = add_coordinator("Ngozi")

    def renew(tokens):
        for _ in range(200):
            status, reply = call(path, {}, PORTS[1], tokens[-1])
            if status != 201:
                return status
            tokens.append(reply["token"])

    for _ in range(30):
        tokens = [ok(path, {})["token"]]
        with ThreadPoolExecutor(1) as pool:
            renewing = pool.submit(renew, tokens)
            while len(tokens) < 3 and not renewing.done():
                time.sleep(0.001)
            assert call(path, method="DELETE")[0] == 204
        assert len(tokens) >= 3 and renewing.result() == 401, "they kept renewing their token"
        assert all(call("/crews", token=token)[0] == 401 for token in tokens)


def writing_against_revoking():
    """A flood of writes can't put off the revoking of their token, or be saved after it."""
    path = add_coordinator("Ebi")
    trucks = [add_container(f"Bowser {i}", MAX_LITERS) for i in range(12)]

    def flood(truck, token):
        for _ in range(500):
            status, _ = call(f"/containers/{truck}/collections", ticketed(liters=1), PORTS[1], token)
            if status != 201:
                return status

    for _ in range(5):
        token = ok(path, {})["token"]
        with ThreadPoolExecutor(len(trucks)) as pool:
            floods = [pool.submit(flood, truck, token) for truck in trucks]
            time.sleep(0.1)
            assert call(path, method="DELETE")[0] == 204
            collected = ok("/public/totals")["balance"]["collected_liters"]
        assert [each.result() for each in floods] == [401] * len(trucks)
        assert ok("/public/totals")["balance"]["collected_liters"] == collected


def ending_each_others_tokens():
    paths = [add_coordinator(name) for name in ["Ledum", "Barine"]]
    for senders, targets in [((0, 1), (1, 0)), ((0, 0), (0, 0))] * 30:
        tokens = [ok(path, {})["token"] for path in paths]
        sends = [(paths[targets[i]], {}, PORTS[i], tokens[senders[i]]) for i in range(2)]
        assert sorted(status for status, _ in at_once(sends)) == [201, 401]


def void_held_past_due():
    """In a scene, the database's clock stands still while a statement waits for a lock."""
    (site, _), truck = add_site("Okrika"), add_container("Late truck", 1000)
    percent = {"low": 20, "high": 30}
    ok(f"/containers/{truck}/collections", ticketed(liters=1000, oil_percent=percent))
    before, due_at = ok("/public/totals"), time.time() + 3

    # No route can make a load due this soon.
    dispatch, load = map(int, psql(f"""
        with sent as (
          insert into load (truck_id, site_id, liters, oil_low, oil_high, dispatched_at, due_at)
          values ({truck}, {site}, 1000, 200, 300, now(), to_timestamp({due_at})) returning id),
        emptied as (
          update container set liters = 0, oil_low = 0, oil_high = 0, load_id = (table sent)
          where id = {truck})
        insert into entry (kind, ticket, from_id, load_id, liters, oil_low, oil_high, recorded_by)
        select 'dispatch', 'D-1', {truck}, id, 1000, 200, 300, 1 from sent returning id, load_id
    """).split("|"))

    with ThreadPoolExecutor(1) as pool:
        holding = pool.submit(psql, f"""
            begin;
            select from load where id = {load} for no key update;
            select pg_sleep_until(to_timestamp({due_at + 1}));
            commit;
        """)
        time.sleep(max(due_at - 0.5 - time.time(), 0))
        status, reply = call(f"/entries/{dispatch}/void", {"reason": "It never left."})
        holding.result()

    assert status == 409, reply
    assert ok("/public/missing-loads")["items"][0]["id"] == load
    totals, away = ok("/public/totals"), ok(f"/containers/{truck}")
    for field, amount in [("liters", 1000), ("oil_low", 200), ("oil_high", 300)]:
        assert totals["balance"]["missing"][field] == before["balance"]["missing"][field] + amount
    assert totals["canceled_loads"] == before["canceled_loads"]
    assert (away["load_id"], away["contents"]["liters"]) == (load, 0)


with running_servers(2):
    largest_inputs()
    largest_layers()
    longest_extension()
    racing_transfers()
    opposite_transfers()
    receipts_against_cancellations()
    every_pair_of_writes()
    renewing_against_revoking()
    writing_against_revoking()
    ending_each_others_tokens()
    void_held_past_due()
