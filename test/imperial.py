#!/usr/bin/env python3
"""Converts the built program's metric almanacs with exact fractions, as a game master would by
hand, and checks that --imperial prints the very same text."""
import math
import os
import re
import subprocess
from collections import Counter
from fractions import Fraction
from functools import cache
from pathlib import Path

PROJECT = Path(__file__).parent.parent
ROW = re.compile(r"(.* )([ \d-]{4}\.\d)°C(  .{13}  )(.{19}) (.*)")
INCH_IN_MM = Fraction("25.4")
MILE_IN_KM = Fraction("1.609344")
seen = Counter()


def nearest(number):
    return math.floor(number + Fraction(1, 2))


@cache
def fahrenheit(celsius, is_snowing):
    exact = Fraction(celsius) * 9 / 5 + 32
    if is_snowing and nearest(exact) == 32:
        seen["snow that rounds to freezing"] += 1
        return 31

    seen["half a degree below zero"] += exact < 0 and exact.denominator == 2
    seen["zero from below"] += exact < 0 and nearest(exact) == 0
    return nearest(exact)


@cache
def precipitation(text):
    if text == "dry":
        return text

    words, depth, unit = text.rsplit(" ", 2)
    millimetres, places = {"mm": (1, 2), "cm": (10, 1)}[unit]
    steps = nearest(Fraction(depth) * millimetres / INCH_IN_MM * 10**places)
    seen[f"a trace in {unit}"] += steps == 0
    whole, part = divmod(max(steps, 1), 10**places)
    return f"{words} {whole}.{part:0{places}} in"


@cache
def wind(text):
    seen[text.split()[0]] += 1
    return re.sub(r"(\d+) km/h", lambda speed: f"{nearest(int(speed[1]) / MILE_IN_KM)} mph", text)


def converted(line):
    if "°C" not in line:
        return line

    name, celsius, cloud, falling, blowing = ROW.fullmatch(line).groups()
    degrees = fahrenheit(celsius, "snow" in falling)
    return f"{name}{degrees:6}°F{cloud}{precipitation(falling.strip()):19} {wind(blowing)}"


def check(campaign, *arguments):
    command = [os.environ["PROGRAM"], PROJECT / campaign, *arguments]
    metric = subprocess.check_output(command).decode().split("\n")
    imperial = subprocess.check_output([*command, "--imperial"]).decode().split("\n")
    assert len(imperial) == len(metric), command
    for before, after in zip(metric, imperial):
        assert after == converted(before), (command, before, after)
        if "°F" in after:
            degrees = int(after.split("°F")[0].split()[-1])
            assert "snow" not in after or degrees < 32, after
            assert not re.search("rain|drizzle", after) or degrees >= 32, after


check("examples/sundered-coast.json", "-n", "20000")
check("src/pinned/far-ends.json", "--from", "999980001", "--to", "1000000000")
check("src/pinned/patchwork.json", "--from", "-1000000000", "-n", "2000")
for seed in map(str, range(30)):
    check("examples/sundered-coast.json", "--seed", seed, "-j", "Company", "-r", "Crow Pass")
    check("src/pinned/narrow-sea.json", "--seed", seed, "-j", "Gull")

edges = ["snow that rounds to freezing", "half a degree below zero", "zero from below"]
assert all(seen[what] for what in edges + ["a trace in mm", "a trace in cm", "calm", "storm"]), seen
