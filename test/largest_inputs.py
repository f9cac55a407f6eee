#!/usr/bin/env python3
"""Sends the built server the largest names, amounts and extensions that it allows."""
from datetime import datetime, timedelta
from decimal import Decimal

from harness import (
    MAX_LITERS, PORTS, add_container, add_crew, add_site, at_once, call, ok, recovered,
    running_servers, ticketed,
)


def largest_inputs():
    name = "ọ" * 100
    crew = add_crew(name)
    site = ok("/sites", {"name": name, "travel_hours": 720})["id"]
    tank, truck = add_container(name, MAX_LITERS, crew), add_container("Truck", MAX_LITERS)
    percent = {"low": 99.99, "high": 100}
    ok(f"/containers/{tank}/collections", ticketed(liters=MAX_LITERS, oil_percent=percent))
    assert ok("/truck-recommendations")["items"][0]["truck"]["id"] == truck

    ok(f"/containers/{tank}/transfers", ticketed(liters=MAX_LITERS - 1, to_id=truck))
    dispatch = ok(f"/containers/{truck}/dispatches", ticketed(site_id=site))
    assert recovered() == {"low": 99_990_000, "high": MAX_LITERS}
    assert call(f"/entries/{dispatch['id']}/void", {"reason": "ọ" * 1000})[0] == 200
    assert recovered() == {"low": 99_990_000, "high": MAX_LITERS}

    water, oil, held = {"low": 0, "high": 0}, {"low": 100, "high": 100}, MAX_LITERS - 1
    sample = ok(f"/containers/{truck}/samples", ticketed(oil_percent=water))
    assert sample["kind"] == "disputed_sample"
    ok(f"/containers/{truck}/reassessments", ticketed(oil_percent=water))
    ok(f"/containers/{truck}/reassessments", ticketed(oil_percent=oil, is_new_oil=True))
    assert ok("/public/totals")["reassessed_oil_liters"] == {
        "low_raised": held,
        "low_lowered": held * Decimal("0.9999"),
        "high_raised": held,
        "high_lowered": held,
    }


def largest_layers():
    crew = add_crew("Bomu")
    tank, truck = add_container("Lagoon", MAX_LITERS, crew), add_container("Barge", MAX_LITERS)
    percent = {"low": 99.99, "high": 100}
    ok(f"/containers/{tank}/collections", ticketed(liters=MAX_LITERS, oil_percent=percent))
    before, most = recovered(), MAX_LITERS - 1

    for route, liters, (low, high), kind, oil_low in [
        ("skims", MAX_LITERS, (90, 100), "skim", 99_990_000),
        ("skims", most, (100, 100), "skim", 99_990_000),
        ("decants", MAX_LITERS, (90, 100), "decant", 99_990_000),
        ("decants", most, (0, 10), "disputed_decant", 99_989_999),
    ]:
        body = ticketed(liters=liters, to_id=truck, oil_percent={"low": low, "high": high})
        entry = ok(f"/containers/{tank}/{route}", body)
        assert entry["kind"] == kind, entry
        assert entry["amount"] == {"liters": liters, "oil_low": oil_low, "oil_high": liters}, entry
        assert recovered() == before
        assert call(f"/entries/{entry['id']}/void", {"reason": "A trial."})[0] == 200
        assert recovered() == before


def longest_extension():
    """Sends every number of hours for the largest load, in a race between the two copies."""
    (site, _), truck = add_site("Bonny"), add_container("Road train", MAX_LITERS)
    ok(f"/containers/{truck}/collections", ticketed(liters=MAX_LITERS))
    dispatch = ok(f"/containers/{truck}/dispatches", ticketed(site_id=site))
    path = f"/loads/{dispatch['load_id']}"
    before, oil = ok(path), recovered()

    def trip(load):
        return datetime.fromisoformat(load["due_at"]) - datetime.fromisoformat(load["dispatched_at"])

    asked = range(1, 721)
    sends = [(f"{path}/extension", {"travel_hours": hours}, PORTS[hours % 2]) for hours in asked]
    for hours, (status, reply) in zip(asked, at_once(sends)):
        if status == 200:
            assert trip(reply) == timedelta(hours=hours), reply
        else:
            assert (status, reply.get("code")) == (409, "not_later"), reply

    after = ok(path)
    assert trip(after) == timedelta(hours=720), after
    assert {**after, "due_at": before["due_at"]} == before and recovered() == oil


with running_servers(2):
    largest_inputs()
    largest_layers()
    longest_extension()
