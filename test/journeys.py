#!/usr/bin/env python3
"""Marches a plain model of a party through the weather that the built program prints for it, and
checks each day's progress and the rules for its weather."""
import itertools
import json
import math
import os
import random
import re
import subprocess
from collections import Counter
from fractions import Fraction

from maps import make_regions

ROW = re.compile(r"  (\w+) +((-?\d+\.\d)°C .*)")
seen = Counter()


def exact(number):
    return Fraction(str(number))


def place_of(region):
    return exact(region["x"]), exact(region["y"])


def tenths_rounded_up(rate, a, b):
    """The distance from a to b, times rate."""
    square = (10 * rate) ** 2 * ((a[0] - b[0]) ** 2 + (a[1] - b[1]) ** 2)
    root = math.isqrt(math.floor(square))
    return root if root * root == square else root + 1


def run(campaign, *arguments):
    with open("campaign.json", "w") as file:
        json.dump(campaign, file)

    printed = subprocess.check_output([os.environ["PROGRAM"], "campaign.json", *arguments])
    return [entry.splitlines() for entry in printed.decode().split("\n\n")[1:]]


def follow(stops, places, rows):
    """Yields each morning's place, the stop that's there if any, and the line of progress."""
    names = [stop["region"] for stop in stops]
    ends = [places[name] for name in names]
    lengths = [tenths_rounded_up(1, a, b) for a, b in zip(ends, ends[1:])]
    at = covered = rested = 0
    for row in rows:
        if at == len(lengths):
            yield ends[at], names[at], f"arrived at {names[at]}"
            return

        if rested < stops[at].get("rest", 0):
            rested += 1
            yield ends[at], names[at], f"resting at {names[at]}"
            continue

        share = Fraction(covered, lengths[at])
        place = [
            Fraction(math.floor((a + (b - a) * share) * 1000 + Fraction(1, 2)), 1000)
            for a, b in zip(ends[at], ends[at + 1])
        ]
        harsh = re.findall("heavy rain|heavy snow|gale|storm", row)
        seen.update(harsh)
        to_go = lengths[at] - covered
        line = f"{names[at]} to {names[at + 1]}, {to_go // 10}.{to_go % 10} to go"
        yield place, None if covered else names[at], line + (", half pace" if harsh else "")

        pace = next(exact(stops[i]["pace"]) for i in range(at, -1, -1) if "pace" in stops[i])
        left = math.ceil(pace * 10 / (2 if harsh else 1))
        while left >= lengths[at] - covered:
            left -= lengths[at] - covered
            at, covered, rested = at + 1, 0, 0
            if at == len(lengths) or "rest" in stops[at] or "pace" in stops[at]:
                break
        else:
            covered += left

    raise AssertionError("the almanac ended before the party arrived")


def check(regions, stops, limit, start):
    plain = {
        "name": "Test",
        "seed": abs(start),
        "max_degrees_per_unit": limit,
        "calendar": {"months": [{"name": "Ice", "days": 30}, {"name": "Sun", "days": 30}]},
        "regions": regions,
    }
    campaign = {**plain, "journeys": [{"name": "Party", "start": str(start), "stops": stops}]}
    places = {region["name"]: place_of(region) for region in regions}
    entries = run(campaign, "-j", "Party", *(f"--region={name}" for name in places))
    assert run(campaign, "-j", "Party") == [entry[:3] for entry in entries]

    # The regions' names are as wide as the party's, so that rows match with or without it.
    without_party = run(plain, "--from", str(start), "-n", str(len(entries)))
    assert without_party == [entry[:1] + entry[3:] for entry in entries]

    mornings = list(follow(stops, places, [entry[1] for entry in entries]))
    assert len(mornings) == len(entries), "the almanac went on after the party arrived"
    for (heading, party, progress, *rows), (place, stop, expected) in zip(entries, mornings):
        assert progress == f"    {expected}", (heading, progress, expected)
        _, weather, degrees = ROW.fullmatch(party).groups()
        assert "snow" not in weather or exact(degrees) < 0, (heading, party)
        for row in rows:
            name, its_weather, its_degrees = ROW.fullmatch(row).groups()
            assert name != stop or weather == its_weather, (heading, party, row)
            gap = abs(exact(degrees) - exact(its_degrees)) * 10
            allowed = tenths_rounded_up(exact(limit), place, places[name])
            assert gap <= allowed, (heading, party, row)
            seen["at the limit"] += 0 < gap == allowed

    return len(entries)


def separate_regions(rng, count, side):
    """No two are at the same place, so any may follow another as a stop. `side` is in thousandths."""
    xs = rng.sample(range(-side, side), count)
    places = ((x / 1000, rng.randint(-side, side) / 1000) for x in xs)
    return make_regions(rng, places, max_elevation=4000)


def make_stops(rng, regions, count, fastest):
    stops = [{"region": regions[0]["name"], "pace": rng.randint(1 + fastest // 20, fastest) / 10}]
    while len(stops) < count:
        if rng.random() < 0.3:
            stops[-1]["pace"] = rng.randint(1 + fastest // 20, fastest) / 10
        if rng.random() < 0.3:
            stops[-1]["rest"] = rng.randint(1, 3)
        others = [region for region in regions if region["name"] != stops[-1]["region"]]
        stops.append({"region": rng.choice(others)["name"]})

    return stops


# The maps run from a few tenths across to the largest.
rng = random.Random(1)
sides = [200, 5000, 300_000, 1_000_000_000]
for side, limit, _ in itertools.product(sides, [0, 0.000013, 0.07, 100], range(5)):
    regions = separate_regions(rng, 6, side)
    stops = make_stops(rng, regions, rng.randint(2, 15), fastest=side // 100)
    check(regions, stops, limit, start=rng.randint(-1000, 1000))

# The longest journey, which arrives on the last day number. Half of the slowest pace is the same.
ends = [
    {"name": "South", "x": 0, "y": 0, "coast": 1, "elevation": 3000, "band": "tropical"},
    {"name": "North", "x": 0, "y": 999.9, "coast": 1, "elevation": 3000, "band": "temperate"},
]
crawl = [{"region": "South", "pace": 0.1}, {"region": "North"}]
assert check(ends, crawl, 0.01, start=1_000_000_000 - 9999) == 10_000

regions = separate_regions(rng, 200, 1_000_000)
check(regions, make_stops(rng, regions, 1000, fastest=1_000_000), 0.05, start=1)

assert all(seen[what] for what in ["heavy rain", "heavy snow", "gale", "storm", "at the limit"]), seen
