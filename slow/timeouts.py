#!/usr/bin/env python3
"""Tries the minute that a line has, on a real clock. Give it PROGRAM and PORT, as a test script has."""
import itertools
import json
import pathlib
import sys
import time
from concurrent.futures import ThreadPoolExecutor

sys.path.append(str(pathlib.Path(__file__).parent.parent / "test"))
from clients import ENDLESS_MAP, Client, running_server, site

TIMED_OUT = {"reply": "error", "message": "the connection timed out"}


def leave_half_a_line(layout, has_map, is_trickling):
    """It reads too slowly for any map to finish, and catches up after 60 s."""
    client = Client(layout)
    if has_map:
        client.call(ENDLESS_MAP, "map")
    client.socket.sendall(b'{"call":"ho')
    start = time.monotonic()
    for count, line in enumerate(client.lines):
        if json.loads(line)["reply"] != "split":
            break
        if time.monotonic() - start < 60:
            time.sleep(0.002)
            if is_trickling and count % 500 == 0:
                client.socket.sendall(b"m")
    took = time.monotonic() - start
    assert json.loads(line) == TIMED_OUT and 59 < took < 65, (len(layout["sources"]), took, line)
    assert client.lines.readline() == ""


# A batch of splits takes from well under a millisecond on the first site to many on the last.
layouts = [site(1, 0), site(3, 8), site(200, 500)]
cases = [(layouts[0], False, False), *itertools.product(layouts, [True], [False, True])]
with running_server(), ThreadPoolExecutor(len(cases)) as threads:
    list(threads.map(lambda case: leave_half_a_line(*case), cases))
