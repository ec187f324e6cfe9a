#!/usr/bin/env python3
"""Tries a stop on a swamped server. It leaves minutes of work behind, so it has a server to itself."""
import time

from clients import ENDLESS_MAP, HOME, SLOWEST_COARSE_MAP, STOP, Client, run, running_server, slowest_site


def a_home_after_a_stop_waits_for_no_map():
    """The stopped map's next splits are in line behind everyone's coarse maps, and mustn't be awaited."""
    layout = slowest_site()
    mappers = [Client(layout) for _ in range(8)]
    others = [Client(layout) for _ in range(32)]
    for mapper in mappers:
        mapper.call(ENDLESS_MAP, "map")
    for other in others:
        other.send(SLOWEST_COARSE_MAP)

    time.sleep(3)  # New work goes first, so the line takes a while to form.
    waits = []
    for mapper in mappers:
        time.sleep(0.1)
        start = time.monotonic()
        assert mapper.call(STOP, "map_end")["reason"] == "stopped"
        mapper.call(HOME, "home")
        waits.append(time.monotonic() - start)
    print(f"a stop and then a home: {[round(wait * 1000) for wait in waits]} ms")
    assert max(waits) < 2


with running_server():
    run(a_home_after_a_stop_waits_for_no_map)
