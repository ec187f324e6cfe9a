#!/usr/bin/env python3
"""Checks who is let in to a server that has little memory, and what those who aren't are told."""
import json
import socket
import threading
import time

from clients import (
    FULL, LARGEST_SITE, MOST_PATH_HOMES, QUARRY, QUARRY_MAP, Client, as_lines, at_once, expect_all_served,
    grid, replies_to, run, running_server, schedule_for, site,
)


def parsed_replies_to(text, pause=0):
    return [json.loads(line) for line in replies_to(text, pause, timeout=300)]


def hold_room(client, is_done):
    """It reads 200 lines a second, and stops short of its map's end."""
    for _ in range(4000):
        is_done.wait(0.005)
        client.lines.readline()


def each_of_a_crowd_is_served_or_told_that_the_server_is_full():
    small_map = grid(4, 64, 1, height=1.5, max_squares=100, margin=160)
    calls = [LARGEST_SITE, small_map, LARGEST_SITE, schedule_for(MOST_PATH_HOMES)]
    text = as_lines(*calls)
    for megabytes, crowd, at_least in [(16, 7, 1), (32, 15, 3), (64, 31, 7)]:
        with running_server(STET_MEMORY=f"{megabytes}M"):
            holder, is_done = Client(site(3, 8)), threading.Event()
            holder.send(grid(32, 1024, 1, margin=160, max_squares=min(4000 * megabytes, 250_000)))
            for _ in range(750 * megabytes):
                holder.lines.readline()
            reader = threading.Thread(target=hold_room, args=(holder, is_done), daemon=True)
            reader.start()
            served = [each for each in at_once(parsed_replies_to, [text] * crowd) if each != [FULL]]
            is_done.set()
            reader.join()
            holder.call(site(3, 8), "site")
            assert len(served) >= at_least
            for replies in served:
                expect_all_served([call["call"] for call in calls], replies)


def a_client_is_let_in_for_each_8_mb_and_keeps_its_place():
    for megabytes, places in [(16, 2), (31, 3), (64, 8)]:
        with running_server(STET_MEMORY=f"{megabytes}M"):
            clients = [Client() for _ in range(places)]
            time.sleep(6 if megabytes == 16 else 0)  # By default, a silent client would lose its place.
            assert Client().read() == FULL
            for client in clients:
                client.call(site(3, 8), "site")


def a_client_that_is_turned_away_has_time_to_send():
    text = as_lines(LARGEST_SITE) * 4
    with running_server(STET_MEMORY="16M"):
        clients = [Client(QUARRY) for _ in range(2)]
        assert parsed_replies_to(text, pause=0.1) == [FULL]
        for client in clients:
            client.call(QUARRY, "site")


def a_client_that_has_gone_leaves_its_place():
    """It has closed its sending side, with much of its map still to read."""
    with running_server(STET_MEMORY="16M"):
        stayer, leaver = Client(QUARRY), Client(QUARRY)
        leaver.send({**QUARRY_MAP, "max_squares": 2400})
        leaver.socket.shutdown(socket.SHUT_WR)
        time.sleep(1)
        leaver.lines.close()
        leaver.socket.close()
        time.sleep(1)
        for client in [stayer, Client()]:
            client.call(QUARRY, "site")


run(
    a_client_is_let_in_for_each_8_mb_and_keeps_its_place,
    a_client_that_is_turned_away_has_time_to_send,
    a_client_that_has_gone_leaves_its_place,
    each_of_a_crowd_is_served_or_told_that_the_server_is_full,
)
