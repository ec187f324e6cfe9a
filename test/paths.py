#!/usr/bin/env python3
"""Tries path losses and raises on the built server, with the sample and the largest inputs."""
import json
import pathlib
import select

from clients import HOME, LIMIT, MOST_HOMES, Client, by_path, grid, raise_for, run, running_server, site

SAMPLE = pathlib.Path(__file__).parent.parent / "samples" / "quarry_path.jsonl"
HOMES = [{**home, "height": 1.5} for home in MOST_HOMES]


def the_sample_map_only_has_detail_near_the_limit():
    layout, *calls, plan = map(json.loads, SAMPLE.read_text().splitlines())
    client = Client(layout)
    for call in calls:
        client.call(call, call["call"])
    end = client.read_to_end(client.call(plan, "map"))
    assert end["reason"] == "complete" and end["squares"] <= 17_000, end


def levels_when_raised(layout, height):
    barriers = [{**barrier, "height": max(barrier["height"], height)} for barrier in layout["barriers"]]
    client = Client({**layout, "barriers": barriers})
    return [client.call({"call": "home", **home}, "home")["level"] for home in HOMES]


def the_largest_raise_holds_for_home_calls():
    layout = by_path(site(200, 500))
    offer = Client(layout).call(raise_for(HOMES), "raise")
    levels = levels_when_raised(layout, offer["height"])
    assert levels == [home["level"] for home in offer["homes"]]
    assert max(levels) <= LIMIT < max(levels_when_raised(layout, round(offer["height"] - 0.01, 2)))


def the_largest_site_gets_a_schedule_and_a_map():
    client = Client(by_path(site(200, 500)))
    client.call({"call": "schedule", "homes": HOMES}, "schedule")
    assert client.follow_map(client.call(grid(32, 64, 64, height=1.5), "map")) == "complete"


def homes_are_answered_during_a_raise():
    """It counts answers, so that a slow machine passes, and a server that's held up doesn't."""
    caller, neighbor = Client(by_path(site(200, 500))), Client(site(3, 8))
    caller.send(raise_for(HOMES))
    answered = 0
    while not select.select([caller.socket], [], [], 0)[0]:
        neighbor.call(HOME, "home")
        answered += 1
    print(f"homes answered during a raise: {answered}")
    assert answered >= 20 and caller.read()["reply"] == "raise"


with running_server():
    run(
        the_sample_map_only_has_detail_near_the_limit,
        the_largest_raise_holds_for_home_calls,
        the_largest_site_gets_a_schedule_and_a_map,
        homes_are_answered_during_a_raise,
    )
