#!/usr/bin/env python3
"""Plans plants at the ends of the allowed ranges, and checks the rules against what is printed."""
import itertools

from plants import plant_of
from printed import plan_and_check

for mm, cans, litres, kw, celsius in itertools.product(
    (1, 5000), (1, 10**6), (1, 1e9), (0, 1e6), (-50, -1)
):
    extreme = plant_of(4, cans, [0, 1, 2], 10**6)
    extreme["cans"][0].update(width_mm=mm, length_mm=mm, depth_mm=mm)
    extreme["tank"].update(brine_litres=litres, start_c=celsius, setpoint_c=celsius)
    extreme["compressor"]["cooling_kw"] = kw
    plan_and_check(extreme)
    minutes = dict.fromkeys(["cuts_early_minutes", "cuts_late_minutes", "spare_minutes"], 1440)
    plan_and_check({**extreme, "bad_day": {**minutes, "cooling_kw": 0, "water_c": 60}})
