#!/usr/bin/env python3
"""Tries the samples on the built server."""
import json
import pathlib

from clients import Client, run, running_server

SAMPLE = pathlib.Path(__file__).parent.parent / "samples" / "quarry_path.jsonl"


def the_sample_map_only_has_detail_near_the_limit():
    layout, *calls, plan = map(json.loads, SAMPLE.read_text().splitlines())
    client = Client(layout)
    for call in calls:
        client.call(call, call["call"])
    end = client.read_to_end(client.call(plan, "map"))
    assert end["reason"] == "complete" and end["squares"] <= 17_000, end


with running_server():
    run(the_sample_map_only_has_detail_near_the_limit)
