#!/usr/bin/env python3
"""Plans a large plant and some extreme ones, and checks the rules against what is printed."""
import itertools

from printed import at, plan_and_check


def plant_of(frames, cans, departures, blocks):
    return {
        "start": at(0),
        "tank": {"brine_litres": 700 * frames, "start_c": -10, "setpoint_c": -12},
        "compressor": {"cooling_kw": 2 * frames, "electric_kw": frames},
        "hoist": {"harvest_minutes": 3, "refill_minutes": 2},
        "cans": [{"name": "can", "width_mm": 150, "length_mm": 250, "depth_mm": 667}],
        "frames": [
            {"name": f"F{n}", "can": "can", "cans": cans, "holds": ["water", "empty"][n % 2]}
            for n in range(frames)
        ],
        "power_cuts": [{"from": at(day * 24 + 18), "to": at(day * 24 + 22)} for day in range(30)],
        "orders": [
            {"boat": "canoe", "departs": at(hour), "can": "can", "blocks": blocks}
            for hour in departures
        ],
    }


# A month for 100 frames, with about 1,400 orders that the plant is big enough to fill.
month = plant_of(100, 12, [half / 2 for half in range(48, 1440)], 12)
assert plan_and_check(month) == 0
bad_day = {"cuts_late_minutes": 30, "cooling_kw": 195, "spare_minutes": 15}
assert plan_and_check({**month, "bad_day": bad_day}) == 0

for mm, cans, litres, kw, celsius in itertools.product(
    (1, 5000), (1, 10**6), (1, 1e9), (0, 1e6), (-50, -1)
):
    extreme = plant_of(4, cans, [0, 1, 2], 10**6)
    extreme["cans"][0].update(width_mm=mm, length_mm=mm, depth_mm=mm)
    extreme["tank"].update(brine_litres=litres, start_c=celsius, setpoint_c=celsius)
    extreme["compressor"]["cooling_kw"] = kw
    plan_and_check(extreme)
    minutes = dict.fromkeys(["cuts_early_minutes", "cuts_late_minutes", "spare_minutes"], 1440)
    plan_and_check({**extreme, "bad_day": {**minutes, "cooling_kw": 0, "water_c": 60}})
