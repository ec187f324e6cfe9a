"""What the scripts share: sites, calls, a client, and the built server to try them on."""
import contextlib
import json
import math
import os
import pathlib
import socket
import subprocess
import time
from concurrent.futures import ThreadPoolExecutor

PORT = int(os.environ["PORT"])
LIMIT = 55
WALL = "w" * 100
SAMPLE = (pathlib.Path(__file__).parent.parent / "samples" / "quarry.jsonl").read_bytes()
QUARRY, _, _, QUARRY_MAP = map(json.loads, SAMPLE.splitlines())


def point(x, y):
    return {"x": round(x, 2), "y": round(y, 2)}


def on_circle(i, count, radius):
    angle = 2 * math.pi * (i % count) / count
    return point(radius * math.cos(angle), radius * math.sin(angle))


def site(source_count, barrier_count, period=24):
    """Machines in a spiral, inside a ring of walls, with the longest names and tables."""
    sources = [
        {"name": str(i).ljust(100, "x"), "at": on_circle(7 * i, 200, i / 2), "power": 110, "hours": period}
        for i in range(source_count)
    ]
    barriers = [
        {
            "from": on_circle(i, barrier_count, 150),
            "to": on_circle(i + 1, barrier_count, 150),
            "height": (200 + i) / 100,
        }
        for i in range(barrier_count)
    ]
    losses = {
        "distance": [{"m": 20 * i, "db": round(20 * math.log10(20 * i) + 8, 2)} for i in range(1, 201)],
        "barrier": [{"m": i / 10, "db": i / 5} for i in range(1, 201)],
    }
    layout = {"sources": sources, "barriers": barriers, "losses": losses}
    return {"call": "site", "limit": LIMIT, "period": period, **layout}


def slowest_site():
    """Every wall hides every square that's north of y = 1000."""
    layout = site(200, 500)
    for i, barrier in enumerate(layout["barriers"]):
        barrier["from"] = point(-9000 + i * 37 % 500, 200 + i)
        barrier["to"] = point(9000 - i * 91 % 500, 200 + i)
    return layout


def by_path(layout):
    """The same site with path losses, and with all of its barriers as one wall."""
    path = [{"m": i / 100, "db": (50 + i) / 10} for i in range(200)]
    return {
        **layout,
        "sources": [{**source, "height": 1} for source in layout["sources"]],
        "barriers": [{**barrier, "name": WALL} for barrier in layout["barriers"]],
        "losses": {"distance": layout["losses"]["distance"], "path": path},
    }


def with_screens(layout):
    """The same site, with a screen to the north of every machine."""
    top = {"above": 3} if "path" in layout["losses"] else {"height": 4}
    screen = {"from": point(-10, 5), "to": point(10, 5), **top}
    return {**layout, "sources": [{**source, "screen": screen} for source in layout["sources"]]}


def raise_for(homes):
    return {"call": "raise", "barrier": WALL, "max_height": 10_000, "homes": homes}


def schedule_for(homes):
    return {"call": "schedule", "homes": homes}


def grid(across, side, finest, **more):
    corner = -across * side // 2
    area = {"x": corner, "y": corner, "columns": across, "rows": across}
    return {"call": "map", **area, "side": side, "finest": finest, **more}


HOME = {"call": "home", "name": "farm", "at": point(400, 300)}
STOP = {"call": "stop"}
GOODBYE = {"reply": "error", "message": "the server is shutting down"}
FULL = {"reply": "error", "message": "the server is full"}
MOST_HOMES = [{"name": str(i).ljust(100, "x"), "at": on_circle(i, 500, 300)} for i in range(500)]
MOST_PATH_HOMES = [{**home, "height": 1.5} for home in MOST_HOMES]  # Path losses need heights.
LARGEST_SITE = with_screens(by_path(site(200, 500)))
SLOWEST_COARSE_MAP = grid(32, 64, 64, y=1000)
ENDLESS_MAP = grid(1, 2048, 1, y=1000, margin=160)  # It takes many minutes on the slowest site.


def as_lines(*calls):
    return b"".join(json.dumps(call).encode() + b"\n" for call in calls)


class Client:
    def __init__(self, layout=None):
        self.socket = socket.create_connection(("127.0.0.1", PORT), timeout=120)
        self.lines = self.socket.makefile()
        if layout:
            self.call(layout, "site")

    def send(self, *calls):
        self.socket.sendall(as_lines(*calls))

    def read(self):
        return json.loads(self.lines.readline())

    def call(self, call, kind):
        """Returns the reply, and skips any splits before it."""
        self.send(call)
        while (reply := self.read())["reply"] == "split":
            pass
        assert reply["reply"] == kind, reply
        return reply

    def follow_map(self, coarse):
        """Returns the reason that the map ended."""
        return self.read_to_end(coarse)["reason"]

    def read_to_end(self, coarse):
        """Applies each split to the coarse squares, and returns the map's end."""
        place = lambda square: (square["x"], square["y"], square["side"])
        current = {place(reading["square"]) for reading in coarse["squares"]}
        while (reply := self.read())["reply"] == "split":
            x, y, side = place(reply["square"])
            half = side // 2
            quarters = {place(reading["square"]) for reading in reply["into"]}
            assert quarters == {(x + east, y + north, half) for east in (0, half) for north in (0, half)}
            current.remove((x, y, side))
            current |= quarters
        assert reply["squares"] == len(current), reply
        return reply


def replies_to(text, pause=0, timeout=120):
    """Sends all of the text on a new connection, and returns every line that comes back."""
    with socket.create_connection(("127.0.0.1", PORT), timeout=timeout) as connection:
        time.sleep(pause)
        connection.sendall(text)
        connection.shutdown(socket.SHUT_WR)
        return connection.makefile().readlines()


def expect_quick_homes(who, client):
    times = []
    for _ in range(21):
        start = time.monotonic()
        client.call(HOME, "home")
        times.append(time.monotonic() - start)
    median = sorted(times)[10]
    print(f"a home call from {who}: {median * 1000:.0f} ms")
    assert median < 0.5


def expect_all_served(kinds, replies, is_cut_short=False):
    """Only a map may be told that memory is short, and one that starts has an end unless a bad line came."""
    answers = [reply for reply in replies if reply["reply"] not in ("split", "map_end")]
    for kind, answer in zip(kinds, answers, strict=True):
        is_refused_map = kind == "map" and "short of memory" in answer.get("message", "")
        assert answer["reply"] == kind or is_refused_map, (kind, answer)
    seen = [reply["reply"] for reply in replies]
    assert is_cut_short or seen.count("map") == seen.count("map_end")


def at_once(work, *lists):
    with ThreadPoolExecutor(len(lists[0])) as threads:
        return list(threads.map(work, *lists))


@contextlib.contextmanager
def running_server(**settings):
    command = [os.environ["PROGRAM"], "--listen", f"127.0.0.1:{PORT}"]
    server = subprocess.Popen(command, stdout=subprocess.PIPE, env={**os.environ, **settings})
    try:
        assert server.stdout.readline().startswith(b"listening")
        yield server
    finally:
        server.kill()
        server.wait()


def run(*checks):
    for check in checks:
        start = time.monotonic()
        check()
        print(f"{check.__name__}: {time.monotonic() - start:.1f} s", flush=True)
