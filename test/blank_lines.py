#!/usr/bin/env python3
"""Tries blank lines on the built server."""
import json
import threading

from clients import HOME, QUARRY, QUARRY_MAP, SAMPLE, Client, expect_quick_homes, replies_to, run, running_server


def blank_lines_change_none_of_the_samples_replies():
    plain = replies_to(SAMPLE)
    assert len(plain) == 4580
    assert json.loads(plain[-1]) == {"reply": "map_end", "reason": "complete", "squares": 13_755}
    assert replies_to(SAMPLE + b"\n") == plain
    assert replies_to(b"\n" + SAMPLE.replace(b"\n", b"\n \t\r\n") + b"  ") == plain
    assert replies_to(b"  ") == []
    assert [json.loads(line)["reply"] for line in replies_to(b"x\n" + SAMPLE)] == ["error"]


def flood(client, line, is_done):
    while not is_done.is_set():
        client.socket.sendall(line * 100_000)


def a_flood_of_blank_lines_holds_nobody_up():
    neighbor = Client(QUARRY)
    for line in [b"\n", b" \t\r\n"]:
        mapper, is_done = Client(QUARRY), threading.Event()
        mapper.send(QUARRY_MAP)
        flooder = threading.Thread(target=flood, args=(mapper, line, is_done), daemon=True)
        flooder.start()
        expect_quick_homes("the flooder's neighbor", neighbor)
        assert mapper.read_to_end(mapper.read())["squares"] == 13_755
        expect_quick_homes("the flooder's neighbor", neighbor)
        is_done.set()
        flooder.join()
        mapper.call(HOME, "home")


with running_server():
    run(blank_lines_change_none_of_the_samples_replies, a_flood_of_blank_lines_holds_nobody_up)
