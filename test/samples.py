#!/usr/bin/env python3
"""Tries the samples on the built server."""
import json
import pathlib

from clients import SAMPLE, Client, replies_to, run, running_server

PROJECT = pathlib.Path(__file__).parent.parent
PATH_SAMPLE = PROJECT / "samples" / "quarry_path.jsonl"


def the_readme_shows_the_samples_replies():
    unwrapped = (PROJECT / "README.md").read_text().replace("\n     ", "")
    replies = replies_to(SAMPLE)
    for reply in replies[:3] + replies[-1:]:
        assert reply in unwrapped, reply


def the_sample_map_only_has_detail_near_the_limit():
    layout, *calls, plan = map(json.loads, PATH_SAMPLE.read_text().splitlines())
    client = Client(layout)
    for call in calls:
        client.call(call, call["call"])
    end = client.read_to_end(client.call(plan, "map"))
    assert end["reason"] == "complete" and end["squares"] <= 17_000, end


with running_server():
    run(the_readme_shows_the_samples_replies, the_sample_map_only_has_detail_near_the_limit)
