#!/usr/bin/env python3
"""Checks the answers to the largest calls, with each kind of table and with screens."""
from clients import (
    LARGEST_SITE, LIMIT, MOST_HOMES, MOST_PATH_HOMES, SLOWEST_COARSE_MAP, Client, by_path, grid, raise_for, run,
    running_server, schedule_for, site, slowest_site, with_screens,
)

UNSCREENED_SITE = by_path(site(200, 500))


def levels(layout, homes=MOST_PATH_HOMES):
    client = Client(layout)
    return [client.call({"call": "home", **home}, "home")["level"] for home in homes]


def screens_lower_some_levels_and_raise_none():
    for layout in [site(200, 500), UNSCREENED_SITE]:
        pairs = list(zip(levels(with_screens(layout)), levels(layout), strict=True))
        assert all(after <= before for after, before in pairs)
        assert any(after < before for after, before in pairs)


def the_largest_schedule_holds_for_home_calls():
    for layout, homes in [
        (site(200, 500, period=7.99), MOST_HOMES),  # This period has the most steps.
        (site(200, 500), MOST_HOMES),
        (UNSCREENED_SITE, MOST_PATH_HOMES),
        (LARGEST_SITE, MOST_PATH_HOMES),
    ]:
        offer = Client(layout).call(schedule_for(homes), "schedule")
        assert any(shift["cut"] > 0 for shift in offer["sources"])
        shifts = zip(layout["sources"], offer["sources"], strict=True)
        heard = levels({**layout, "sources": [{**source, "hours": shift["hours"]} for source, shift in shifts]}, homes)
        assert heard == [home["level"] for home in offer["homes"]] and max(heard) <= LIMIT


def levels_when_raised(layout, height):
    barriers = [{**barrier, "height": max(barrier["height"], height)} for barrier in layout["barriers"]]
    return levels({**layout, "barriers": barriers})


def the_largest_raise_holds_for_home_calls():
    for layout in [UNSCREENED_SITE, LARGEST_SITE]:
        offer = Client(layout).call(raise_for(MOST_PATH_HOMES), "raise")
        heard = levels_when_raised(layout, offer["height"])
        assert heard == [home["level"] for home in offer["homes"]]
        assert max(heard) <= LIMIT < max(levels_when_raised(layout, round(offer["height"] - 0.01, 2)))


def the_slowest_coarse_maps_are_served():
    for layout, plan in [
        (slowest_site(), SLOWEST_COARSE_MAP),
        (UNSCREENED_SITE, grid(32, 64, 64, height=1.5)),
        (LARGEST_SITE, grid(32, 64, 64, height=1.5)),
    ]:
        client = Client(layout)
        assert client.follow_map(client.call(plan, "map")) == "complete"


def the_largest_map_stops_at_its_quota():
    client = Client(site(3, 8))
    assert client.follow_map(client.call(grid(32, 1024, 1, margin=160), "map")) == "max_squares"


with running_server():
    run(
        screens_lower_some_levels_and_raise_none,
        the_largest_schedule_holds_for_home_calls,
        the_largest_raise_holds_for_home_calls,
        the_slowest_coarse_maps_are_served,
        the_largest_map_stops_at_its_quota,
    )
