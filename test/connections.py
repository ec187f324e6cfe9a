#!/usr/bin/env python3
"""Checks how the server starts and shuts down, and how its connections end."""
import json
import os
import socket
import subprocess
import time

from clients import (
    ENDLESS_MAP, GOODBYE, HOME, MOST_HOMES, PORT, QUARRY, QUARRY_MAP, SLOWEST_COARSE_MAP, Client, as_lines,
    grid, run, running_server, schedule_for, site, slowest_site,
)


def a_server_that_cannot_start_says_why_and_exits():
    port_in_use = ["--listen", f"127.0.0.1:{PORT}"]
    for options, code in [([], 2), (["--listen", "nonsense"], 2), (port_in_use, 1)]:
        ended = subprocess.run([os.environ["PROGRAM"], *options], capture_output=True, timeout=60)
        assert (ended.returncode, ended.stdout) == (code, b"") and ended.stderr, ended
    Client(QUARRY).call(HOME, "home")


def a_client_that_has_finished_sending_gets_its_whole_map():
    client = Client(site(3, 8))
    client.send(grid(4, 256, 2))
    client.socket.shutdown(socket.SHUT_WR)
    time.sleep(0.5)  # The server gets ahead, so a reset would lose some of the map.
    assert client.follow_map(client.read()) == "complete"
    assert client.lines.readline() == ""


def every_call_gets_a_reply_wherever_the_input_ends():
    """A call that has all arrived is answered, even with no newline, and one that's cut short is refused."""
    calls = [HOME, grid(4, 256, 16), HOME, schedule_for([{"name": "farm", "at": HOME["at"]}])]
    for count, last in enumerate(calls):
        line = json.dumps(last).encode()
        for end in range(1, len(line) + 3):
            client = Client(site(3, 8))
            client.socket.sendall(as_lines(*calls[:count]) + (line + b"\r\n")[:end])
            client.socket.shutdown(socket.SHUT_WR)
            kinds = [json.loads(reply)["reply"] for reply in client.lines]
            expected = [call["call"] for call in calls[:count]] + [last["call"] if end >= len(line) else "error"]
            assert [kind for kind in kinds if kind not in ("split", "map_end")] == expected, (line[:end], kinds[:9])
            assert "error" in kinds or kinds.count("map_end") == kinds.count("map")


def many_clients_are_served_at_once():
    clients = [Client(site(3, 8)) for _ in range(100)]
    for client in clients:
        client.send(grid(4, 256, 16))
    assert all(client.follow_map(client.read()) == "complete" for client in clients)


def a_shutdown_tells_every_client():
    """Whatever it's doing, and though there's too much work to finish in time."""
    schedule = schedule_for(MOST_HOMES)
    states = {
        "idle": [],
        "streaming": [ENDLESS_MAP],
        "coarse map": [SLOWEST_COARSE_MAP],
        "coarse map, then a home": [SLOWEST_COARSE_MAP, HOME],
        "schedule": [schedule],
        "schedule while streaming": [ENDLESS_MAP, schedule],
    }
    clients = {(state, then): Client(slowest_site()) for state in states for then in ["waits", "writes", "closes"]}
    del clients["idle", "closes"]  # That ends its connection before the shutdown does.
    for (state, then), client in clients.items():
        client.send(*states[state])
        if then == "writes":
            client.socket.sendall(b'{"call":')
        if then == "closes":
            client.socket.shutdown(socket.SHUT_WR)
    time.sleep(0.2)
    server.terminate()

    untold = []
    for (state, then), client in clients.items():
        try:
            last = json.loads(client.lines.readlines()[-1])
        except ConnectionResetError:
            last = {"reply": "reset"}
        has_finished = (state, then, last["reply"]) == ("schedule", "closes", "schedule")
        if last != GOODBYE and not has_finished:
            untold.append(f"{state}, {then}: {last['reply']}")
    assert not untold, untold
    assert server.wait(10) == 0


def a_shutdown_does_not_wait_for_a_reader_that_has_finished_sending():
    """The system has the rest of its map, and goes on sending that."""
    client = Client(QUARRY)
    client.send({**QUARRY_MAP, "max_squares": 2400})
    client.socket.shutdown(socket.SHUT_WR)
    time.sleep(1)
    server.terminate()
    assert server.wait(3) == 0


with running_server() as server:
    run(
        a_server_that_cannot_start_says_why_and_exits,
        a_client_that_has_finished_sending_gets_its_whole_map,
        every_call_gets_a_reply_wherever_the_input_ends,
        many_clients_are_served_at_once,
        a_shutdown_tells_every_client,
    )

with running_server() as server:
    run(a_shutdown_does_not_wait_for_a_reader_that_has_finished_sending)
