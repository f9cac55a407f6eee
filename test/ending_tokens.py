#!/usr/bin/env python3
"""Revokes and replaces tokens on one copy of the built server while another is using them."""
import time
from concurrent.futures import ThreadPoolExecutor

from harness import MAX_LITERS, PORTS, add_container, at_once, call, ok, running_servers, ticketed


def add_coordinator(name):
    """Returns the path of their token."""
    return f"/accounts/{ok('/accounts', {'name': name, 'role': 'coordinator'})['id']}/token"


def renewing_against_revoking():
    path = add_coordinator("Ngozi")

    def renew(tokens):
        for _ in range(200):
            status, reply = call(path, {}, PORTS[1], tokens[-1])
            if status != 201:
                return status
            tokens.append(reply["token"])

    for _ in range(30):
        tokens = [ok(path, {})["token"]]
        with ThreadPoolExecutor(1) as pool:
            renewing = pool.submit(renew, tokens)
            while len(tokens) < 3 and not renewing.done():
                time.sleep(0.001)
            assert call(path, method="DELETE")[0] == 204
        assert len(tokens) >= 3 and renewing.result() == 401, "they kept renewing their token"
        assert all(call("/crews", token=token)[0] == 401 for token in tokens)


def writing_against_revoking():
    """A flood of writes can't put off the revoking of their token, or be saved after it."""
    path = add_coordinator("Ebi")
    trucks = [add_container(f"Bowser {i}", MAX_LITERS) for i in range(12)]

    def flood(truck, token):
        for _ in range(500):
            status, _ = call(f"/containers/{truck}/collections", ticketed(liters=1), PORTS[1], token)
            if status != 201:
                return status

    for _ in range(5):
        token = ok(path, {})["token"]
        with ThreadPoolExecutor(len(trucks)) as pool:
            floods = [pool.submit(flood, truck, token) for truck in trucks]
            time.sleep(0.1)
            assert call(path, method="DELETE")[0] == 204
            collected = ok("/public/totals")["balance"]["collected_liters"]
        assert [each.result() for each in floods] == [401] * len(trucks)
        assert ok("/public/totals")["balance"]["collected_liters"] == collected


def ending_each_others_tokens():
    paths = [add_coordinator(name) for name in ["Ledum", "Barine"]]
    for senders, targets in [((0, 1), (1, 0)), ((0, 0), (0, 0))] * 30:
        tokens = [ok(path, {})["token"] for path in paths]
        sends = [(paths[targets[i]], {}, PORTS[i], tokens[senders[i]]) for i in range(2)]
        assert sorted(status for status, _ in at_once(sends)) == [201, 401]


with running_servers(2):
    renewing_against_revoking()
    writing_against_revoking()
    ending_each_others_tokens()
