#!/usr/bin/env python3
"""Checks that maps share their room in memory, and are told when it runs short."""
import random
import time

from clients import QUARRY, QUARRY_MAP, Client, at_once, grid, point, run, running_server

CRUSHER = {
    "call": "site",
    "limit": 55,
    "period": 10,
    "sources": [{"name": "crusher", "at": point(0, 0), "power": 110, "hours": 10}],
    "losses": {"distance": [{"m": 10, "db": 28}, {"m": 100, "db": 48}, {"m": 1000, "db": 68}]},
}
FARM = {"call": "home", "name": "farm", "at": point(0, -100)}
LARGEST_MAP = grid(32, 1024, 1, margin=160)
SHORT_OF_MEMORY = {"reply": "error", "message": "the server is short of memory, so ask for this map later"}


def outcome(client, plan):
    """Returns the reason that the map ended and its number of squares, or ("refused", 0)."""
    client.send(plan)
    coarse = client.read()
    if coarse == SHORT_OF_MEMORY:
        return "refused", 0
    end = client.read_to_end(coarse)
    return end["reason"], end["squares"]


def no_client_is_cut_off_when_many_ask_for_the_largest_map():
    with running_server(STET_MEMORY="128M"):
        clients = [Client(CRUSHER) for _ in range(16)]
        outcomes = at_once(lambda client: outcome(client, LARGEST_MAP), clients)
        whole = ("max_squares", 250_000)
        assert whole in outcomes, outcomes
        assert all(each == whole or each[0] in ("refused", "memory") for each in outcomes), outcomes
        assert all(client.call(FARM, "home")["level"] == 62 for client in clients)

        unluckiest = clients[outcomes.index(min(outcomes, key=lambda each: each[1]))]
        assert outcome(unluckiest, LARGEST_MAP) == whole


def many_ordinary_maps_fit_at_once():
    with running_server(STET_MEMORY="512M"):
        clients = [Client(QUARRY) for _ in range(64)]  # as many as are admitted
        outcomes = at_once(lambda client: outcome(client, QUARRY_MAP), clients)
        assert set(outcomes) == {("complete", 13_755)}, outcomes


def draw_map(rng):
    """Every square is near the limit, so the map's whole outcome is known in advance."""
    across, depth = rng.choice([1, 3, 8, 21, 32]), rng.choice([0, 2, 4, 9, 9, 9])
    coarse, leaves = across**2, across**2 * 4**depth
    quota = rng.choice([2000, 20_000, 70_000, 250_000, 250_000])
    whole = ("complete", leaves) if leaves <= quota else ("max_squares", quota - (quota - coarse) % 3)
    return grid(across, 2**depth, 1, margin=160, max_squares=quota), whole


def ask_for_maps(client, rng):
    for _ in range(2):
        time.sleep(rng.choice([0, 0, 0.1, 0.3]))
        plan, whole = draw_map(rng)
        reason, squares = outcome(client, plan)
        assert (reason, squares) == whole or reason in ("refused", "memory") and squares < whole[1], plan
        assert client.call(FARM, "home")["level"] == 62


def every_map_is_whole_or_says_why_not():
    """Whatever the server's memory and the maps, with as many clients as it admits."""
    for megabytes in [16, 24, 50, 128]:
        with running_server(STET_MEMORY=f"{megabytes}M"):
            clients = [Client(CRUSHER) for _ in range(megabytes // 8)]
            at_once(ask_for_maps, clients, [random.Random(f"{megabytes} {i}") for i in range(len(clients))])


run(
    every_map_is_whole_or_says_why_not,
    many_ordinary_maps_fit_at_once,
    no_client_is_cut_off_when_many_ask_for_the_largest_map,
)
