#!/usr/bin/env python3
"""Checks that a home doesn't wait for maps, schedules or raises."""
import select
import time

from clients import (
    ENDLESS_MAP, HOME, MOST_HOMES, MOST_PATH_HOMES, SLOWEST_COARSE_MAP, STOP, Client, by_path,
    expect_quick_homes, grid, raise_for, run, running_server, schedule_for, site, slowest_site,
)


def homes_are_quick_while_the_largest_site_is_mapped():
    layout = site(200, 500)
    mappers = [Client(layout) for _ in range(4)]
    for mapper in mappers:
        mapper.send(grid(32, 128, 1))  # Each would take minutes to finish.
    expect_quick_homes("another client", Client(layout))
    for mapper in mappers:
        assert len(mapper.read()["squares"]) == 1024
    expect_quick_homes("a mapping client", mappers[0])
    for mapper in mappers:
        assert mapper.call(STOP, "map_end")["reason"] == "stopped"


def homes_are_answered_during_slow_calls():
    """It counts answers, so that a slow machine passes, and a server that's held up doesn't."""
    layout = site(200, 500)
    neighbor = Client(layout)
    for slow_site, slow_call in [
        (layout, schedule_for(MOST_HOMES)),
        (layout, grid(32, 64, 64)),
        (by_path(layout), raise_for(MOST_PATH_HOMES)),
    ]:
        callers = [Client(slow_site) for _ in range(2)]
        for caller in callers:
            caller.send(slow_call)
        answered = 0
        while not select.select([caller.socket for caller in callers], [], [], 0)[0]:
            neighbor.call(HOME, "home")
            answered += 1
        print(f"homes answered during a {slow_call['call']} call: {answered}")
        assert answered >= 20
        assert all(caller.read()["reply"] == slow_call["call"] for caller in callers)


def a_home_does_not_wait_for_the_map_behind_it():
    client = Client(site(200, 500))
    start = time.monotonic()
    client.send(HOME, grid(32, 64, 64))
    assert client.read()["reply"] == "home"
    home_time = time.monotonic() - start
    assert client.read()["reply"] == "map"
    map_time = time.monotonic() - start
    assert home_time < map_time / 2, (home_time, map_time)


def no_quick_call_waits_for_a_split():
    """Splits take turns with everyone's slow calls, so the next one may be a long time coming."""
    layout = slowest_site()
    mapper = Client(layout)
    mapper.call(ENDLESS_MAP, "map")
    others = []
    for slow_call in [SLOWEST_COARSE_MAP, ENDLESS_MAP, schedule_for(MOST_HOMES)] * 6:
        others.append(Client(layout))
        others[-1].send(slow_call)

    prompt = {}
    for call, kind in [(HOME, "home"), (site(3, 8), "site"), (ENDLESS_MAP, "error"), (STOP, "map_end")]:
        prompt[kind] = 0
        for _ in range(40):
            time.sleep(0.002)  # The server starts on a split, which takes much longer than this.
            mapper.send(call, HOME)
            kinds = []
            while len(answers := [each for each in kinds if each != "split"]) < 2:
                kinds.append(mapper.read()["reply"])
            assert answers == [kind, "home"], kinds
            prompt[kind] += "split" not in kinds
            if call is STOP:
                mapper.call(layout, "site")
                mapper.call(ENDLESS_MAP, "map")
    print(f"of 40 calls, those answered before the next split: {prompt}")
    assert min(prompt.values()) >= 15


def a_home_after_a_stop_waits_for_no_map():
    """The stopped map's next splits are in line behind everyone's coarse maps, and mustn't be awaited."""
    layout = slowest_site()
    mappers = [Client(layout) for _ in range(8)]
    others = [Client(layout) for _ in range(32)]
    for mapper in mappers:
        mapper.call(ENDLESS_MAP, "map")
    for other in others:
        other.send(SLOWEST_COARSE_MAP)

    time.sleep(3)  # New work goes first, so the line takes a while to form.
    waits = []
    for mapper in mappers:
        time.sleep(0.1)
        start = time.monotonic()
        assert mapper.call(STOP, "map_end")["reason"] == "stopped"
        mapper.call(HOME, "home")
        waits.append(time.monotonic() - start)
    print(f"a stop and then a home: {[round(wait * 1000) for wait in waits]} ms")
    assert max(waits) < 2


with running_server():
    run(
        homes_are_quick_while_the_largest_site_is_mapped,
        homes_are_answered_during_slow_calls,
        a_home_does_not_wait_for_the_map_behind_it,
        no_quick_call_waits_for_a_split,
    )

# The last of those leaves minutes of work behind, so this one has a server to itself.
with running_server():
    run(a_home_after_a_stop_waits_for_no_map)
