#!/usr/bin/env python3
"""Tries blank lines on the built server."""
import json
import socket

from clients import PORT, SAMPLE, run, running_server


def replies_to(text):
    with socket.create_connection(("127.0.0.1", PORT), timeout=120) as connection:
        connection.sendall(text)
        connection.shutdown(socket.SHUT_WR)
        return connection.makefile().readlines()


def blank_lines_change_none_of_the_samples_replies():
    plain = replies_to(SAMPLE)
    assert len(plain) == 4580
    assert json.loads(plain[-1]) == {"reply": "map_end", "reason": "complete", "squares": 13_755}
    assert replies_to(SAMPLE + b"\n") == plain
    assert replies_to(b"\n" + SAMPLE.replace(b"\n", b"\n \t\r\n") + b"  ") == plain
    assert replies_to(b"  ") == []
    assert [json.loads(line)["reply"] for line in replies_to(b"x\n" + SAMPLE)] == ["error"]


with running_server():
    run(blank_lines_change_none_of_the_samples_replies)
