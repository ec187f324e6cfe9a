#!/usr/bin/env python3
"""Tries slow readers on a real clock, for 10 minutes. Give it PROGRAM and PORT, as a test script has."""
import pathlib
import select
import socket
import sys
import time
from concurrent.futures import ThreadPoolExecutor

sys.path.append(str(pathlib.Path(__file__).parent.parent / "test"))
from clients import QUARRY, QUARRY_MAP, Client, grid, run, running_server, site


def read_slowly(client, seconds):
    """It reads 2 lines a second, and then catches up. Returns the map's end."""
    start = time.monotonic()
    while (reply := client.read())["reply"] != "map_end":
        if time.monotonic() - start < seconds:
            time.sleep(0.5)
    return reply


def a_client_that_reads_2_lines_a_second_gets_its_map():
    client = Client(QUARRY)
    client.send(QUARRY_MAP)
    assert read_slowly(client, 590)["squares"] == 13_755


def a_client_that_slows_to_2_lines_a_second_gets_its_map():
    """Its system's buffer has grown by then, so it's seen to read in larger steps."""
    client = Client(site(3, 8))
    client.send(grid(32, 1024, 1, margin=160))
    for _ in range(16_000):
        client.lines.readline()
    assert read_slowly(client, 590)["squares"] == 250_000


def a_slow_reader_that_has_finished_sending_gets_its_map():
    """The rest of its map is on its way at once, and it's seen to read nothing for 8 minutes."""
    client = Client(QUARRY)
    client.send({**QUARRY_MAP, "max_squares": 2400})
    client.socket.shutdown(socket.SHUT_WR)
    time.sleep(480)
    assert client.read_to_end(client.read())["squares"] == 2400
    assert client.lines.readline() == ""


def a_client_that_reads_nothing_is_cut_off():
    client = Client(QUARRY)
    client.send(QUARRY_MAP)
    expect_hangup(client)


def a_client_that_has_finished_sending_and_reads_nothing_is_cut_off():
    client = Client(QUARRY)
    client.send({**QUARRY_MAP, "max_squares": 2400})
    client.socket.shutdown(socket.SHUT_WR)
    expect_hangup(client)


def expect_hangup(client):
    hangups = select.poll()
    hangups.register(client.socket, select.POLLHUP)
    assert hangups.poll(600_000)


checks = [
    a_client_that_reads_2_lines_a_second_gets_its_map,
    a_client_that_slows_to_2_lines_a_second_gets_its_map,
    a_slow_reader_that_has_finished_sending_gets_its_map,
    a_client_that_reads_nothing_is_cut_off,
    a_client_that_has_finished_sending_and_reads_nothing_is_cut_off,
]
with running_server(), ThreadPoolExecutor(len(checks)) as threads:
    list(threads.map(run, checks))
