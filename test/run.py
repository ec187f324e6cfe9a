#!/usr/bin/env python3
"""Tries the built server on real sockets: half-closed clients, the largest inputs, and load."""
import json
import select
import socket
import time

from clients import (
    ENDLESS_MAP, GOODBYE, HOME, MOST_HOMES, MOST_PATH_HOMES, SLOWEST_COARSE_MAP, STOP,
    Client, as_lines, by_path, expect_quick_homes, grid, raise_for, run, running_server, schedule_for, site, slowest_site,
)


def a_client_that_has_finished_sending_gets_its_whole_map():
    client = Client(site(3, 8))
    client.send(grid(4, 256, 2))
    client.socket.shutdown(socket.SHUT_WR)
    time.sleep(0.5)  # The server gets ahead, so a reset would lose some of the map.
    assert client.follow_map(client.read()) == "complete"
    assert client.lines.readline() == ""


def every_call_gets_a_reply_wherever_the_input_ends():
    """A call that has all arrived is answered, even with no newline, and one that's cut short is refused."""
    calls = [HOME, grid(4, 256, 16), HOME, schedule_for([{"name": "farm", "at": HOME["at"]}])]
    for count, last in enumerate(calls):
        line = json.dumps(last).encode()
        for end in range(1, len(line) + 3):
            client = Client(site(3, 8))
            client.socket.sendall(as_lines(*calls[:count]) + (line + b"\r\n")[:end])
            client.socket.shutdown(socket.SHUT_WR)
            kinds = [json.loads(reply)["reply"] for reply in client.lines]
            expected = [call["call"] for call in calls[:count]] + [last["call"] if end >= len(line) else "error"]
            assert [kind for kind in kinds if kind not in ("split", "map_end")] == expected, (line[:end], kinds[:9])
            assert "error" in kinds or kinds.count("map_end") == kinds.count("map")


def homes_are_quick_while_the_largest_site_is_mapped():
    layout = site(200, 500)
    mappers = [Client(layout) for _ in range(4)]
    for mapper in mappers:
        mapper.send(grid(32, 128, 1))  # Each would take minutes to finish.
    expect_quick_homes("another client", Client(layout))
    for mapper in mappers:
        assert len(mapper.read()["squares"]) == 1024
    expect_quick_homes("a mapping client", mappers[0])
    for mapper in mappers:
        assert mapper.call(STOP, "map_end")["reason"] == "stopped"


def homes_are_answered_during_slow_calls():
    """It counts answers, so that a slow machine passes, and a server that's held up doesn't."""
    layout = site(200, 500)
    neighbor = Client(layout)
    for slow_site, slow_call in [
        (layout, schedule_for(MOST_HOMES)),
        (layout, grid(32, 64, 64)),
        (by_path(layout), raise_for(MOST_PATH_HOMES)),
    ]:
        callers = [Client(slow_site) for _ in range(2)]
        for caller in callers:
            caller.send(slow_call)
        answered = 0
        while not select.select([caller.socket for caller in callers], [], [], 0)[0]:
            neighbor.call(HOME, "home")
            answered += 1
        print(f"homes answered during a {slow_call['call']} call: {answered}")
        assert answered >= 20
        assert all(caller.read()["reply"] == slow_call["call"] for caller in callers)


def a_home_does_not_wait_for_the_map_behind_it():
    client = Client(site(200, 500))
    start = time.monotonic()
    client.send(HOME, grid(32, 64, 64))
    assert client.read()["reply"] == "home"
    home_time = time.monotonic() - start
    assert client.read()["reply"] == "map"
    map_time = time.monotonic() - start
    assert home_time < map_time / 2, (home_time, map_time)


def many_clients_are_served_at_once():
    clients = [Client(site(3, 8)) for _ in range(100)]
    for client in clients:
        client.send(grid(4, 256, 16))
    assert all(client.follow_map(client.read()) == "complete" for client in clients)


def no_quick_call_waits_for_a_split():
    """Splits take turns with everyone's slow calls, so the next one may be a long time coming."""
    layout = slowest_site()
    mapper = Client(layout)
    mapper.call(ENDLESS_MAP, "map")
    others = []
    for slow_call in [SLOWEST_COARSE_MAP, ENDLESS_MAP, schedule_for(MOST_HOMES)] * 6:
        others.append(Client(layout))
        others[-1].send(slow_call)

    prompt = {}
    for call, kind in [(HOME, "home"), (site(3, 8), "site"), (ENDLESS_MAP, "error"), (STOP, "map_end")]:
        prompt[kind] = 0
        for _ in range(40):
            time.sleep(0.002)  # The server starts on a split, which takes much longer than this.
            mapper.send(call, HOME)
            kinds = []
            while len(answers := [each for each in kinds if each != "split"]) < 2:
                kinds.append(mapper.read()["reply"])
            assert answers == [kind, "home"], kinds
            prompt[kind] += "split" not in kinds
            if call is STOP:
                mapper.call(layout, "site")
                mapper.call(ENDLESS_MAP, "map")
    print(f"of 40 calls, those answered before the next split: {prompt}")
    assert min(prompt.values()) >= 15


def a_shutdown_tells_every_client():
    """Whatever it's doing, and though there's too much work to finish in time."""
    schedule = schedule_for(MOST_HOMES)
    states = {
        "idle": [],
        "streaming": [ENDLESS_MAP],
        "coarse map": [SLOWEST_COARSE_MAP],
        "coarse map, then a home": [SLOWEST_COARSE_MAP, HOME],
        "schedule": [schedule],
        "schedule while streaming": [ENDLESS_MAP, schedule],
    }
    clients = {(state, then): Client(slowest_site()) for state in states for then in ["waits", "writes", "closes"]}
    del clients["idle", "closes"]  # That ends its connection before the shutdown does.
    for (state, then), client in clients.items():
        client.send(*states[state])
        if then == "writes":
            client.socket.sendall(b'{"call":')
        if then == "closes":
            client.socket.shutdown(socket.SHUT_WR)
    time.sleep(0.2)
    server.terminate()

    untold = []
    for (state, then), client in clients.items():
        try:
            last = json.loads(client.lines.readlines()[-1])
        except ConnectionResetError:
            last = {"reply": "reset"}
        has_finished = (state, then, last["reply"]) == ("schedule", "closes", "schedule")
        if last != GOODBYE and not has_finished:
            untold.append(f"{state}, {then}: {last['reply']}")
    assert not untold, untold
    assert server.wait(10) == 0


with running_server() as server:
    run(
        a_client_that_has_finished_sending_gets_its_whole_map,
        every_call_gets_a_reply_wherever_the_input_ends,
        homes_are_quick_while_the_largest_site_is_mapped,
        homes_are_answered_during_slow_calls,
        a_home_does_not_wait_for_the_map_behind_it,
        many_clients_are_served_at_once,
        no_quick_call_waits_for_a_split,
        a_shutdown_tells_every_client,
    )
