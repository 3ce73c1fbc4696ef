#!/usr/bin/env python3
"""Plans a large plant and some extreme ones, and checks the rules against what is printed."""
import itertools
import json
import os
import re
import subprocess
from datetime import datetime, timedelta


def at(hours):
    return (datetime(2027, 1, 8) + timedelta(hours=hours)).strftime("%Y-%m-%d %H:%M")


def table(output, title):
    section = next(part for part in output.split("\n\n") if part.startswith(title))
    return [re.split(r"  +", line) for line in section.splitlines()[2:]]


def plan_and_check(plant):
    """Returns the number of blocks short."""
    ran = subprocess.run(
        [os.environ["PROGRAM"]], input=json.dumps(plant), text=True, capture_output=True
    )
    assert ran.stderr == "", ran.stderr
    assert not re.search(r"\b(nan|inf)", ran.stdout, re.IGNORECASE), ran.stdout

    free_from, hoisted = plant["start"], 0
    for start, end_time, job, _, cans, _ in table(ran.stdout, "HOIST"):
        minutes = timedelta(minutes=plant["hoist"][job + "_minutes"])
        end = (datetime.fromisoformat(start) + minutes).strftime("%Y-%m-%d %H:%M")
        assert start >= free_from and end.endswith(end_time)
        assert all(end <= cut["from"] or cut["to"] <= start for cut in plant["power_cuts"])
        free_from = end
        if job == "harvest":
            hoisted += int(cans.split()[0])

    departures = table(ran.stdout, "DEPARTURES")
    loaded, short = (sum(int(row[column]) for row in departures) for column in (4, 5))
    harvested, sold, stored, melted = map(int, table(ran.stdout, "BLOCKS")[0][1:])
    assert hoisted == harvested == sold + stored + melted and sold == loaded
    assert loaded + short == sum(order["blocks"] for order in plant["orders"])
    assert ran.returncode == (1 if short else 0)
    return short


def plant_of(frames, cans, departures, blocks):
    return {
        "start": at(0),
        "tank": {"brine_litres": 700 * frames, "start_c": -10, "setpoint_c": -12},
        "compressor": {"cooling_kw": 2 * frames, "electric_kw": frames},
        "hoist": {"harvest_minutes": 3, "refill_minutes": 2},
        "cans": [{"name": "can", "width_mm": 150, "length_mm": 250, "depth_mm": 667}],
        "frames": [
            {"name": f"F{n}", "can": "can", "cans": cans, "holds": ["water", "empty"][n % 2]}
            for n in range(frames)
        ],
        "power_cuts": [{"from": at(day * 24 + 18), "to": at(day * 24 + 22)} for day in range(30)],
        "orders": [
            {"boat": "canoe", "departs": at(hour), "can": "can", "blocks": blocks}
            for hour in departures
        ],
    }


# A month for 100 frames, with about 1,400 orders that the plant is big enough to fill.
assert plan_and_check(plant_of(100, 12, [half / 2 for half in range(48, 1440)], 12)) == 0

for mm, cans, litres, kw, celsius in itertools.product(
    (1, 5000), (1, 10**6), (1, 1e9), (0, 1e6), (-50, -1)
):
    extreme = plant_of(4, cans, [0, 1, 2], 10**6)
    extreme["cans"][0].update(width_mm=mm, length_mm=mm, depth_mm=mm)
    extreme["tank"].update(brine_litres=litres, start_c=celsius, setpoint_c=celsius)
    extreme["compressor"]["cooling_kw"] = kw
    plan_and_check(extreme)
