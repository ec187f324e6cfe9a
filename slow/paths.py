#!/usr/bin/env python3
"""Times the slowest calls with path losses. Give it PROGRAM and PORT, as a test script has."""
import itertools
import pathlib
import sys
import time

sys.path.append(str(pathlib.Path(__file__).parent.parent / "test"))
from clients import Client, by_path, grid, point, raise_for, running_server, slowest_site, with_screens

with running_server():
    # Every wall screens every source. Lengths take longer to work out at the edge of the world.
    layout = {**by_path(slowest_site()), "limit": 45}
    for y, has_screens in itertools.product([1000, 9_990_000], [False, True]):
        print("with screens" if has_screens else "without screens")
        client = Client(with_screens(layout) if has_screens else layout)
        homes = [{"name": str(i), "at": point(i, y + i), "height": 1.5} for i in range(500)]
        for call in [
            {"call": "home", **homes[0]},
            {"call": "schedule", "homes": homes},
            raise_for(homes),
            grid(32, 64, 64, y=y, height=1.5),
        ]:
            start = time.monotonic()
            client.call(call, call["call"])
            print(f"a {call['call']} at y = {y}: {time.monotonic() - start:.3f} s", flush=True)
