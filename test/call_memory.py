#!/usr/bin/env python3
"""Checks that a client that's let in has the memory for any call, by filling a server with the heaviest."""
import json
import random
import socket
import threading

from clients import (
    FULL, LARGEST_SITE, MOST_PATH_HOMES, Client, at_once, expect_all_served, grid, raise_for, run,
    running_server, schedule_for, site,
)

LONGEST_LINE = 1 << 18


def with_escapes(things):
    """Each of these bytes takes six in a reply."""
    return [{**thing, "name": str(i).ljust(65, "\1")} for i, thing in enumerate(things)]


HEAVY_CALLS = [
    LARGEST_SITE,
    {**LARGEST_SITE, "sources": with_escapes(LARGEST_SITE["sources"])},
    {"call": "home", **MOST_PATH_HOMES[0]},
    schedule_for(with_escapes(MOST_PATH_HOMES)),
    raise_for(with_escapes(MOST_PATH_HOMES)),
]
BAD_LINES = [
    b'{"call":"schedule","homes":[' + b'{"name":"a","at":{"x":0,"y":0}},' * 8000 + b"0]}",
    b'{"call":"home","' + b"\x7f" * (LONGEST_LINE - 20) + b'":1}',
    b'{"homes":' + b"[" * (LONGEST_LINE - 9),
    b"x" * 3 * LONGEST_LINE,
]


def fill_server():
    clients = []
    while True:
        client = Client()
        client.send(site(3, 8))
        if client.read() == FULL:
            return clients
        clients.append(client)


def start_large_map(client, squares):
    """It's read until it holds the most room that it will. Yields the replies that aren't splits."""
    client.send(grid(32, 1024, 1, margin=160, max_squares=squares))
    for _ in range(squares // 3 - 2500):
        if (reply := client.read())["reply"] != "split":
            yield reply
            if reply["reply"] != "map":
                return


def send_and_close(client, lines):
    client.socket.sendall(b"".join(line.ljust(LONGEST_LINE) + b"\n" for line in lines))
    client.socket.shutdown(socket.SHUT_WR)


def make_heavy_calls(client, rng):
    replies = list(start_large_map(client, rng.choice([32_000, 32_000, 64_000])))
    calls = [LARGEST_SITE, schedule_for(MOST_PATH_HOMES), *rng.choices(HEAVY_CALLS, k=3)]
    lines = [json.dumps(call).encode() for call in calls]
    is_bad = rng.random() < 0.5
    threading.Thread(target=send_and_close, args=(client, lines + is_bad * [rng.choice(BAD_LINES)])).start()
    replies += map(json.loads, client.lines)
    if is_bad:
        assert replies.pop()["reply"] == "error"
    expect_all_served(["map"] + [call["call"] for call in calls], replies, is_cut_short=is_bad)


def every_call_is_served():
    for seed, megabytes in enumerate([16, 16, 24]):
        with running_server(STET_MEMORY=f"{megabytes}M"):
            clients = fill_server()
            assert len(clients) >= megabytes // 8
            at_once(make_heavy_calls, clients, [random.Random(f"{seed} {i}") for i in range(len(clients))])


run(every_call_is_served)
