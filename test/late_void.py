#!/usr/bin/env python3
"""Has a load fall due while the built server waits for a lock to void its dispatch."""
import time
from concurrent.futures import ThreadPoolExecutor

from harness import add_container, add_site, call, ok, psql, running_servers, ticketed


def void_held_past_due():
    """In a scene, the database's clock stands still while a statement waits for a lock."""
    (site, _), truck = add_site("Okrika"), add_container("Late truck", 1000)
    percent = {"low": 20, "high": 30}
    ok(f"/containers/{truck}/collections", ticketed(liters=1000, oil_percent=percent))
    before, due_at = ok("/public/totals"), time.time() + 3

    # No route can make a load due this soon.
    dispatch, load = map(int, psql(f"""
        with sent as (
          insert into load (truck_id, site_id, liters, oil_low, oil_high, dispatched_at, due_at)
          values ({truck}, {site}, 1000, 200, 300, now(), to_timestamp({due_at})) returning id),
        emptied as (
          update container set liters = 0, oil_low = 0, oil_high = 0, load_id = (table sent)
          where id = {truck})
        insert into entry (kind, ticket, from_id, load_id, liters, oil_low, oil_high, recorded_by)
        select 'dispatch', 'D-1', {truck}, id, 1000, 200, 300, 1 from sent returning id, load_id
    """).split("|"))

    with ThreadPoolExecutor(1) as pool:
        holding = pool.submit(psql, f"""
            begin;
            select from load where id = {load} for no key update;
            select pg_sleep_until(to_timestamp({due_at + 1}));
            commit;
        """)
        time.sleep(max(due_at - 0.5 - time.time(), 0))
        status, reply = call(f"/entries/{dispatch}/void", {"reason": "It never left."})
        holding.result()

    assert status == 409, reply
    assert ok("/public/missing-loads")["items"][0]["id"] == load
    totals, away = ok("/public/totals"), ok(f"/containers/{truck}")
    for field, amount in [("liters", 1000), ("oil_low", 200), ("oil_high", 300)]:
        assert totals["balance"]["missing"][field] == before["balance"]["missing"][field] + amount
    assert totals["canceled_loads"] == before["canceled_loads"]
    assert (away["load_id"], away["contents"]["liters"]) == (load, 0)


with running_servers(1):
    void_held_past_due()
