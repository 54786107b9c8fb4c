#!/usr/bin/env python3
"""Checks the spec's rules on what the built program prints, for a crowded map and a long span."""
import itertools
import json
import os
import random
import re
import subprocess
from fractions import Fraction

from maps import make_regions

MONTHS = [("Ice", 31), ("Feast of 3 Kings", 1), ("Été", 40), ("Rot", 28)]
ROW = re.compile(r"  (R\d+) +(-?\d+\.\d)°C (.*)")


def scattered_regions(count, side):
    """Their coordinates are whole numbers, and two may be at the same place."""
    rng = random.Random(count)
    places = ((rng.randint(-side, side), rng.randint(-side, side)) for _ in range(count))
    return make_regions(rng, places, max_elevation=3000)


def tear_off_calendar():
    dates = (
        f"{day} {name} {year}"
        for year in itertools.count(-2)
        for name, length in MONTHS
        for day in range(1, length + 1)
    )
    return (f"{date} (day {number})" for number, date in enumerate(dates, 1))


def check(regions, limit, days):
    calendar = {"first_year": -2, "months": [{"name": n, "days": d} for n, d in MONTHS]}
    campaign = {"name": "Test", "seed": 7, "calendar": calendar, "regions": regions}
    with open("campaign.json", "w") as file:
        json.dump({**campaign, "max_degrees_per_unit": float(limit)}, file)

    command = [os.environ["PROGRAM"], "campaign.json", "--days", str(days)]
    printed = subprocess.check_output(command)
    assert subprocess.check_output(command) == printed, "the same seed gave another almanac"

    # For each pair, the most that the square of their difference in tenths may be.
    rate = (Fraction(limit) * 10) ** 2
    pairs = [
        (a["name"], b["name"], int(rate * ((a["x"] - b["x"]) ** 2 + (a["y"] - b["y"]) ** 2)))
        for a, b in itertools.combinations(regions, 2)
    ]
    entries = printed.decode().split("\n\n")[1:]
    assert len(entries) == days
    for entry, expected_heading in zip(entries, tear_off_calendar()):
        heading, *rows = entry.splitlines()
        assert heading == expected_heading, heading
        tenths = {}
        for row in rows:
            name, degrees, rest = ROW.fullmatch(row).groups()
            tenths[name] = int(degrees.replace(".", ""))
            assert "snow" not in rest or tenths[name] < 0, (heading, row)

        assert len(tenths) == len(regions), heading
        for a, b, most in pairs:
            assert (tenths[a] - tenths[b]) ** 2 <= most, (heading, a, b)

    return printed


long_span = check(scattered_regions(5, side=100), "0.07", days=40_000)
assert b"snow" in long_span and b"rain" in long_span
check(scattered_regions(60, side=30), "0.013", days=300)
check(scattered_regions(1000, side=1000), "0.05", days=5)
