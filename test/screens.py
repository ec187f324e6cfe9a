#!/usr/bin/env python3
"""Tries the largest site on the built server, with a screen on every machine."""
from clients import LIMIT, MOST_HOMES, Client, by_path, grid, raise_for, run, running_server, site, with_screens

HOMES = [{**home, "height": 1.5} for home in MOST_HOMES]
BARE = by_path(site(200, 500))


def levels(layout):
    client = Client(layout)
    return [client.call({"call": "home", **home}, "home")["level"] for home in HOMES]


def screens_lower_some_levels_and_raise_none():
    for layout in [site(200, 500), BARE]:
        pairs = list(zip(levels(with_screens(layout)), levels(layout), strict=True))
        assert all(after <= before for after, before in pairs)
        assert any(after < before for after, before in pairs)


def the_largest_schedule_holds_for_home_calls():
    layout = with_screens(BARE)
    offer = Client(layout).call({"call": "schedule", "homes": HOMES}, "schedule")
    for source, shift in zip(layout["sources"], offer["sources"], strict=True):
        source["hours"] = shift["hours"]
    heard = levels(layout)
    assert heard == [home["level"] for home in offer["homes"]] and max(heard) <= LIMIT


def the_largest_site_gets_a_raise_and_a_map():
    client = Client(with_screens(BARE))
    client.call(raise_for(HOMES), "raise")
    assert client.follow_map(client.call(grid(32, 64, 64, height=1.5), "map")) == "complete"


with running_server():
    run(
        screens_lower_some_levels_and_raise_none,
        the_largest_schedule_holds_for_home_calls,
        the_largest_site_gets_a_raise_and_a_map,
    )
